// The claims on `Scheduler` are written in terms of these definitions.

part of fairshare

// `by_position` has each listed amount at its resource's position, and 0 everywhere else.
spec fn Scheduler.lists(self, listed: [(Resource, Amount)], by_position: [Amount]) -> Bool {
  by_position.size == @resources.size
    and (every (name, amount) in listed {
      @resources.get(name) is some(r) and by_position.get(r) == amount
    })
    and every r, amount in by_position {
      amount == 0 or any (name, _) in listed { @resources.get(name) == r }
    }
}

// Every tenant from before has kept its group, its weight and its minimum, apart from this one. The
// root's minimum is the capacity.
spec fn Scheduler.has_same_terms_as(
  self,
  before: Scheduler<Tenant, Resource, Request>,
  apart_from: Size?,
) -> Bool {
  every at, was in before.tree.nodes {
    @tree.nodes.get(at) is some(node)
      and node.parent == was.parent
      and (apart_from == at or (node.weight == was.weight and node.minimum == was.minimum))
  }
}

// Every other request has the patience that it had, and has waited since the same time.
spec fn Scheduler.has_same_waits_as(
  self,
  before: Scheduler<Tenant, Resource, Request>,
  apart_from: Request,
) -> Bool {
  every other: Request {
    other == apart_from or @reservations.waits.get(other) == before.reservations.waits.get(other)
  }
}

// The total of resource r in the grants at or below a node.
spec fn Scheduler.granted_under(self, node: Int, r: Int) -> Int {
  @ledger.grants.values().sum(grant => grant.work.charge(node, r))
}

// What a caller who acts on the events alone takes a request's status to be. It's confused by an
// event that can't follow from that, such as a second grant, or a revocation without a notice.
spec type Belief = knows(Status?) | confused

spec fn follow<Id: Key + Copy + Owned>(start: Status?, events: [Event<Id>], id: Id) -> Belief {
  last = events.last() else return :knows(start)
  :knows(status) = follow(start, events[..events.size - 1], id) else return :confused
  match last {
    :granted(about) if about == id => if status is some(:waiting | :reserved(_)) {
      :knows(:granted)
    } else {
      :confused
    }
    :noticed(about, deadline) if about == id => if status == :granted {
      :knows(:under_notice(deadline))
    } else {
      :confused
    }
    :spared(about) if about == id => if status is some(:under_notice(_)) {
      :knows(:granted)
    } else {
      :confused
    }
    :revoked(about) if about == id => if status is some(:under_notice(_)) {
      :knows(none)
    } else {
      :confused
    }
    :reserved(about, until) if about == id => if status == :waiting {
      :knows(:reserved(until))
    } else {
      :confused
    }
    :lapsed(about) if about == id => if status is some(:reserved(_)) {
      :knows(:waiting)
    } else {
      :confused
    }
    else => :knows(status)
  }
}

spec fn revocations<Id: Key + Copy + Owned>(events: [Event<Id>]) -> [Event<Id>] {
  events.filter(event => event is :revoked(_))
}

spec fn revocations_come_first<Id: Key + Copy + Owned>(events: [Event<Id>]) -> Bool {
  every j, later in events {
    every i in 0..j { later is not :revoked(_) or events[i] is :revoked(_) }
  }
}

// No grant is lost before it has had its full notice.
spec fn only_due_are_gone<Id: Key + Copy + Owned>(
  before: Map<Id, Grant>,
  after: Map<Id, Grant>,
  now: Moment,
) -> Bool {
  every id, grant in before { after.has(id) or grant.is_due(now) }
}

// Nor does an event say that one is.
spec fn only_due_are_revoked<Id: Key + Copy + Owned>(
  before: Map<Id, Grant>,
  events: [Event<Id>],
  now: Moment,
) -> Bool {
  every event in revocations(events) {
    if event is :revoked(id) { before.get(id) is some(grant) and grant.is_due(now) }
  }
}

// A notice is never backdated, and never starts without an event that gives its deadline.
spec fn new_notices_are_announced<Id: Key + Copy + Owned>(
  before: Map<Id, Grant>,
  after: Map<Id, Grant>,
  events: [Event<Id>],
  now: Moment,
  notice: Duration,
) -> Bool {
  every id, grant in after {
    if grant.notice is some(given) {
      (before.get(id) is some(was) and was.notice == given)
        or (given.start == now
          and given.length == notice
          and events.has(:noticed(id, now + notice)))
    }
  }
}

// A grant that's still under notice has no earlier a deadline than before. The exception is a
// notice that's dated after `now`, which may start again, but never as a shorter one.
spec fn no_deadline_comes_sooner<Id: Key + Copy + Owned>(
  before: Map<Id, Grant>,
  after: Map<Id, Grant>,
  now: Moment,
) -> Bool {
  every id, grant in after {
    if before.get(id)?.notice is some(was) and grant.notice is some(given) {
      given.deadline() >= was.deadline() or (was.start > now and given.length >= was.length)
    }
  }
}

spec fn Scheduler.has_claim_below(self, group: Int) -> Bool {
  claims.has_claim_below(@waiting.values(), group, @ledger.held, @tree)
}

// In each of the work's groups where anyone is waiting with a claim, the work is a claim too.
spec fn Scheduler.lets_in(self, work: Work) -> Bool {
  every group in work.lineage.nodes {
    claims.is_claim_below(work, group, @ledger.held, @tree) or not @has_claim_below(group)
  }
}

// It isn't a claim, and would take room that's reserved for another request.
spec fn Scheduler.keeps_out(self, request: Request, work: Work) -> Bool {
  @reservations.standing is some(standing)
    and standing.request != request
    and @waiting.get(standing.request) is some(reserved)
    and not claims.may_pass(work, reserved, @ledger.held, @tree)
}

// It fits in what's free, no claim shuts it out, and no reservation keeps it out.
spec fn Scheduler.is_eligible(self, request: Request, work: Work) -> Bool {
  claims.is_within(work, root, @ledger.held, @tree)
    and @lets_in(work)
    and not @keeps_out(request, work)
}

spec fn Scheduler.exceeds_capacity(self, work: Work) -> Bool {
  any r, amount in work.demand { amount > @tree.minimum_of(root, r) }
}

// It has waited for its whole patience and doesn't fit, but it isn't larger than the capacity.
spec fn Scheduler.needs_room(self, request: Request, now: Moment) -> Bool {
  @waiting.get(request) is some(work)
    and @reservations.waits.get(request) is some(wait)
    and wait.is_overdue(now)
    and not claims.is_within(work, root, @ledger.held, @tree)
    and not @exceeds_capacity(work)
}

// The reservation has reached its end, or its request is larger than the capacity.
spec fn Scheduler.must_lapse(self, now: Moment) -> Bool {
  @reservations.standing is some(standing)
    and (now >= standing.until
      or (@waiting.get(standing.request) is some(work) and @exceeds_capacity(work)))
}

// The request that had the reservation before still has it, unless it's no longer waiting.
spec fn Scheduler.keeps_reservation_of(self, before: Scheduler<Tenant, Resource, Request>) -> Bool {
  if before.reservations.standing is some(standing) and @waiting.has(standing.request) {
    @reservations.standing == standing
  }
}

// If that request is still waiting, none of the room that had been gathered for it is gone.
spec fn Scheduler.keeps_room_of(self, before: Scheduler<Tenant, Resource, Request>) -> Bool {
  opaque
  if before.reservations.standing is some(standing)
      and @waiting.get(standing.request) is some(work) {
    every r, amount in work.demand { @room(r) >= min(amount, before.room(r)) }
  }
}

spec fn Scheduler.room(self, r: Int) -> Int {
  @tree.minimum_of(root, r) - usage.held_by(@ledger.held, root, r)
}

// Any reservation is the one from before, or runs for an overdue request's term from now.
spec fn Scheduler.reserves_only_overdue(
  self,
  before: Scheduler<Tenant, Resource, Request>,
  now: Moment,
) -> Bool {
  if @reservations.standing is some(standing) and before.reservations.standing != standing {
    @reservations.waits.get(standing.request) is some(wait)
      and wait.is_overdue(now)
      and standing.until == now + wait.reserve.term
  }
}

// A wait starts in the first call that sees it, and again when its reservation lapses.
spec fn Scheduler.wait_after_call(self, request: Request, now: Moment) -> Wait? {
  wait = @reservations.waits.get(request) else return none
  has_lapsed =
    @must_lapse(now) and @reservations.standing is some(standing) and standing.request == request
  if wait.since is none or has_lapsed { Wait { reserve: wait.reserve, since: now } } else { wait }
}

// Some request has left the queue, and no claim is left in it.
spec fn Scheduler.has_gone_past_claims(self, before: Scheduler<Tenant, Resource, Request>) -> Bool {
  not @has_claim_below(root) and any request, _ in before.waiting { not @waiting.has(request) }
}

spec fn Scheduler.has_nothing_eligible(self) -> Bool {
  every request, work in @waiting { not @is_eligible(request, work) }
}

// How much of resource r these events take from a tenant or a group. Later grants don't make up for
// it.
spec fn revoked_from<Id: Key + Copy + Owned>(
  node: Int,
  r: Int,
  before: Map<Id, Grant>,
  events: [Event<Id>],
) -> Int {
  total_of(revocations(events), node, r, before)
}

spec fn total_of<Id: Key + Copy + Owned>(
  revoked: [Event<Id>],
  node: Int,
  r: Int,
  before: Map<Id, Grant>,
) -> Int {
  revoked.sum(event => {
    if event is :revoked(id) and before.get(id) is some(grant) {
      grant.work.charge(node, r)
    } else {
      0
    }
  })
}

// One of this node's grants is revoked that uses both resource r and another.
spec fn Scheduler.loses_mixed_grant(self, node: Int, r: Int, revoked: [Event<Request>]) -> Bool {
  opaque
  any event in revoked {
    event is :revoked(id)
      and @ledger.grants.get(id) is some(grant)
      and grant.work.charge(node, r) > 0
      and any other, amount in grant.work.demand { other != r and amount > 0 }
  }
}

// One of the claims from inside this group is no longer among those that are `left` waiting.
spec fn Scheduler.serves_claim_below(self, group: Int, left: Map<Request, Work>) -> Bool {
  any request, work in @waiting {
    claims.is_claim_below(work, group, @ledger.held, @tree) and not left.has(request)
  }
}

// Once these grants are gone, the work's tenant and each group above hold their minimums of
// resource r, apart from a group that has a claim served.
spec fn Scheduler.keeps_minimums(
  self,
  work: Work,
  r: Int,
  revoked: [Event<Request>],
  left: Map<Request, Work>,
) -> Bool {
  every node in work.lineage.nodes {
    node == root or @still_has_minimum(node, r, revoked) or @serves_claim_below(node, left)
  }
}

spec fn Scheduler.still_has_minimum(self, node: Int, r: Int, revoked: [Event<Request>]) -> Bool {
  usage.held_by(@ledger.held, node, r) - total_of(revoked, node, r, @ledger.grants)
    >= @tree.minimum_of(node, r)
}

spec fn Scheduler.is_claimed(self, r: Int) -> Bool {
  any _, work in @waiting {
    amounts.amount_of(work.demand, r) > 0 and claims.is_claim_below(work, root, @ledger.held, @tree)
  }
}

// Losing this work, as the last of `revoked`, leaves minimums whole in all that it uses, or else in
// one resource that it uses and that a claim asks for.
spec fn Scheduler.was_borrowed(
  self,
  work: Work,
  revoked: [Event<Request>],
  left: Map<Request, Work>,
) -> Bool {
  opaque
  (every r, amount in work.demand { amount == 0 or @keeps_minimums(work, r, revoked, left) })
    or any r, amount in work.demand {
      amount > 0 and @is_claimed(r) and @keeps_minimums(work, r, revoked, left)
    }
}

spec fn Scheduler.takes_only_what_was_borrowed(
  self,
  revoked: [Event<Request>],
  left: Map<Request, Work>,
) -> Bool {
  opaque
  every at, event in revoked {
    event is :revoked(id)
      and @ledger.grants.get(id) is some(grant)
      and @was_borrowed(grant.work, revoked[..at + 1], left)
  }
}

// Its tenant holds more than its minimum of something that this work uses, by all that it uses.
spec fn Scheduler.is_beyond_minimum(self, work: Work) -> Bool {
  opaque
  tenant = work.lineage.last()
  any r, amount in work.demand {
    amount > 0 and usage.held_by(@ledger.held, tenant, r) - amount >= @tree.minimum_of(tenant, r)
  }
}

spec fn Scheduler.takes_only_beyond_minimums(self, revoked: [Event<Request>]) -> Bool {
  opaque
  every event in revoked {
    event is :revoked(id)
      and @ledger.grants.get(id) is some(grant)
      and @is_beyond_minimum(grant.work)
  }
}

// `left` is what's still waiting after the events. The root's minimum is just the capacity.
spec fn Scheduler.minimums_survive(
  self,
  events: [Event<Request>],
  left: Map<Request, Work>,
) -> Bool {
  every node, row in @ledger.held {
    every r, was in row {
      node == root
        or was - revoked_from(node, r, @ledger.grants, events)
          >= min(was, @tree.minimum_of(node, r))
        or @loses_mixed_grant(node, r, revocations(events))
        or @serves_claim_below(node, left)
    }
  }
}

// In each group where a claim is waiting, every request that has left the queue was a claim too.
spec fn Scheduler.only_claims_overtook(self, before: Scheduler<Tenant, Resource, Request>) -> Bool {
  opaque
  every request, work in before.waiting {
    @waiting.has(request) or every group in work.lineage.nodes {
      claims.is_claim_below(work, group, before.ledger.held, before.tree)
        or not @has_claim_below(group)
    }
  }
}
