// The claims on `Scheduler` are written in terms of these definitions.

part of fairshare

// `by_position` has each listed amount at its resource's position, and 0 everywhere else.
spec fn Scheduler.lists(self, listed: [(Resource, Amount)], by_position: [Amount]) -> Bool {
  by_position.size == @resources.size
    and (every (name, amount) in listed {
      @resources.get(name) is some(r) and by_position.get(r) == amount
    })
    and every r, amount in by_position {
      amount == 0 or any (name, _) in listed { @resources.get(name) == r }
    }
}

// Every tenant from before has kept its group, its weight and its minimum, apart from this one. The
// root's minimum is the capacity.
spec fn Scheduler.has_same_terms_as(
  self,
  before: Scheduler<Tenant, Resource, Request>,
  apart_from: Size?,
) -> Bool {
  every at, was in before.tree.nodes {
    @tree.nodes.get(at) is some(node)
      and node.parent == was.parent
      and (apart_from == at or (node.weight == was.weight and node.minimum == was.minimum))
  }
}

// The total of resource r in the grants at or below a node.
spec fn Scheduler.granted_under(self, node: Int, r: Int) -> Int {
  @ledger.grants.values().sum(grant => grant.work.charge(node, r))
}

// What a caller who acts on the events alone takes a request's status to be. It's confused by an
// event that can't follow from that, such as a second grant, or a revocation without a notice.
spec type Belief = knows(Status?) | confused

spec fn follow<Id: Key + Copy + Owned>(start: Status?, events: [Event<Id>], id: Id) -> Belief {
  last = events.last() else return :knows(start)
  :knows(status) = follow(start, events[..events.size - 1], id) else return :confused
  match last {
    :granted(about) if about == id => if status == :waiting { :knows(:granted) } else { :confused }
    :noticed(about, deadline) if about == id => if status == :granted {
      :knows(:under_notice(deadline))
    } else {
      :confused
    }
    :spared(about) if about == id => if status is some(:under_notice(_)) {
      :knows(:granted)
    } else {
      :confused
    }
    :revoked(about) if about == id => if status is some(:under_notice(_)) {
      :knows(none)
    } else {
      :confused
    }
    else => :knows(status)
  }
}

spec fn revocations<Id: Key + Copy + Owned>(events: [Event<Id>]) -> [Event<Id>] {
  events.filter(event => event is :revoked(_))
}

spec fn revocations_come_first<Id: Key + Copy + Owned>(events: [Event<Id>]) -> Bool {
  every j, later in events {
    every i in 0..j { later is not :revoked(_) or events[i] is :revoked(_) }
  }
}

// No grant is lost before it has had its full notice.
spec fn only_due_are_gone<Id: Key + Copy + Owned>(
  before: Map<Id, Grant>,
  after: Map<Id, Grant>,
  now: Moment,
  notice: Duration,
) -> Bool {
  every id, grant in before { after.has(id) or grant.is_due(now, notice) }
}

// Nor does an event say that one is.
spec fn only_due_are_revoked<Id: Key + Copy + Owned>(
  before: Map<Id, Grant>,
  events: [Event<Id>],
  now: Moment,
  notice: Duration,
) -> Bool {
  every event in revocations(events) {
    if event is :revoked(id) { before.get(id) is some(grant) and grant.is_due(now, notice) }
  }
}

// A notice is never backdated, and never starts without an event that gives its deadline.
spec fn new_notices_are_announced<Id: Key + Copy + Owned>(
  before: Map<Id, Grant>,
  after: Map<Id, Grant>,
  events: [Event<Id>],
  now: Moment,
  notice: Duration,
) -> Bool {
  every id, grant in after {
    if grant.noticed_at is some(start) {
      (before.get(id) is some(was) and was.noticed_at == start)
        or (start == now and events.has(:noticed(id, now + notice)))
    }
  }
}

spec fn Scheduler.has_claim_below(self, group: Int) -> Bool {
  claims.has_claim_below(@waiting.values(), group, @ledger.held, @tree)
}

// In each of the work's groups where anyone is waiting with a claim, the work is a claim too.
spec fn Scheduler.lets_in(self, work: Work) -> Bool {
  every group in work.lineage.nodes {
    claims.is_claim_below(work, group, @ledger.held, @tree) or not @has_claim_below(group)
  }
}

// It fits in what's free, and no claim shuts it out.
spec fn Scheduler.is_eligible(self, work: Work) -> Bool {
  claims.is_within(work, root, @ledger.held, @tree) and @lets_in(work)
}

spec fn Scheduler.has_nothing_eligible(self) -> Bool {
  every _, work in @waiting { not @is_eligible(work) }
}

// How much of resource r these events take from a tenant or a group. Later grants don't make up for
// it.
spec fn revoked_from<Id: Key + Copy + Owned>(
  node: Int,
  r: Int,
  before: Map<Id, Grant>,
  events: [Event<Id>],
) -> Int {
  revocations(events).sum(event => {
    if event is :revoked(id) and before.get(id) is some(grant) {
      grant.work.charge(node, r)
    } else {
      0
    }
  })
}

// `left` is what's still waiting after the events. The root's minimum is just the capacity.
spec fn Scheduler.minimums_survive(
  self,
  events: [Event<Request>],
  left: Map<Request, Work>,
) -> Bool {
  every node, row in @ledger.held {
    every r, was in row {
      node == root
        or was - revoked_from(node, r, @ledger.grants, events)
          >= min(was, @tree.minimum_of(node, r))
        or any request, work in @waiting {
          claims.is_claim_below(work, node, @ledger.held, @tree) and not left.has(request)
        }
    }
  }
}

// In each group where a claim is waiting, every request that has left the queue was a claim too.
spec fn Scheduler.only_claims_overtook(self, before: Scheduler<Tenant, Resource, Request>) -> Bool {
  opaque
  every request, work in before.waiting {
    @waiting.has(request) or every group in work.lineage.nodes {
      claims.is_claim_below(work, group, before.ledger.held, before.tree)
        or not @has_claim_below(group)
    }
  }
}
