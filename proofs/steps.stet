// What the steps of `Scheduler.schedule` pass on to each other, and the lemmas that they use.

part of fairshare

spec fn no_new_notices<Id: Key + Copy + Owned>(
  before: Map<Id, Grant>,
  after: Map<Id, Grant>,
) -> Bool {
  every id, grant in after {
    grant.notice is none or (before.get(id) is some(was) and was.notice == grant.notice)
  }
}

// A notice that's longer than the one that's set, and would end later than a new one, is untouched.
spec fn long_notices_stand<Id: Key + Copy + Owned>(
  before: Map<Id, Grant>,
  after: Map<Id, Grant>,
  now: Moment,
  notice: Duration,
) -> Bool {
  every id, grant in before {
    if grant.notice is some(was) and was.length > notice and was.deadline() > now + notice {
      after.get(id) is some(kept) and kept.notice == was
    }
  }
}

// Each notice from before has either been canceled, or is just as it was.
spec fn no_notice_is_replaced<Id: Key + Copy + Owned>(
  before: Map<Id, Grant>,
  after: Map<Id, Grant>,
) -> Bool {
  every id, grant in after {
    if before.get(id)?.notice is some(was) { grant.notice is none or grant.notice == was }
  }
}

// A caller who had kept up as far as `earlier`, when the scheduler was `before`, still has.
spec fn Scheduler.is_told_by(
  self,
  events: [Event<Request>],
  before: Scheduler<Tenant, Resource, Request>,
  earlier: [Event<Request>],
) -> Bool {
  every request: Request {
    every start: Status? {
      if follow(start, earlier, request) == :knows(before.status(request)) {
        follow(start, events, request) == :knows(@status(request))
      }
    }
  }
}

// `held` is what this scheduler holds, less what the events revoke.
spec fn Scheduler.accounts_for(self, held: usage.Usage, events: [Event<Request>]) -> Bool {
  every node, row in @ledger.held {
    every r, was in row {
      usage.held_by(held, node, r) == was - revoked_from(node, r, @ledger.grants, events)
    }
  }
}

// The events leave every minimum whole, apart from those that these victims aren't shielded by.
spec fn Scheduler.cuts_only_groups_of(
  self,
  victims: [Victim<Request>],
  events: [Event<Request>],
) -> Bool {
  every node, row in @ledger.held {
    every r, was in row {
      was - revoked_from(node, r, @ledger.grants, events) >= min(was, @tree.minimum_of(node, r))
        or @loses_mixed_grant(node, r, revocations(events))
        or any victim in victims { @tree.is_at_or_above(node, victim.group) }
    }
  }
}

// Each revocation is of one of these victims, and was allowed on the terms that it was chosen on.
spec fn Scheduler.revokes_as_planned(
  self,
  victims: [Victim<Request>],
  revoked: [Event<Request>],
) -> Bool {
  opaque
  every at, event in revoked {
    any victim in victims {
      event == :revoked(victim.grant) and @allows(victim, revoked[..at + 1])
    }
  }
}

spec fn Scheduler.allows(self, victim: Victim<Request>, revoked: [Event<Request>]) -> Bool {
  opaque
  grant = @ledger.grants.get(victim.grant) else return false
  (any r, _ in grant.work.demand { ledger.shields(grant.work, victim.resource, r) })
    and every r, _ in grant.work.demand {
      every node in grant.work.lineage.nodes {
        not ledger.shields(grant.work, victim.resource, r)
          or @tree.is_at_or_above(node, victim.group)
          or @still_has_minimum(node, r, revoked)
      }
    }
}

proof fn one_more_revocation<Tenant: Key + Copy + Owned, Resource: Key + Copy + Owned, Request: Key + Copy + Owned>(
  start: Scheduler<Tenant, Resource, Request>,
  victims: [Victim<Request>],
  victim: Victim<Request>,
  earlier: [Event<Request>],
) {
  spec revoked = earlier + [Event<Request>.revoked(victim.grant)]

  require victims.has(victim) and start.revokes_as_planned(victims, earlier)
  require start.allows(victim, revoked)

  claim start.revokes_as_planned(victims, revoked)
  claim every node: Int {
    every r: Int {
      if start.loses_mixed_grant(node, r, earlier) { start.loses_mixed_grant(node, r, revoked) }
    }
  }

  claim every node: Int {
    every r: Int {
      start.ledger.grants[victim.grant].work.charge(node, r) == 0
        or start.tree.is_at_or_above(node, victim.group)
        or start.still_has_minimum(node, r, revoked)
        or start.loses_mixed_grant(node, r, revoked)
    }
  }
}

proof fn planned_means_borrowed<Tenant: Key + Copy + Owned, Resource: Key + Copy + Owned, Request: Key + Copy + Owned>(
  start: Scheduler<Tenant, Resource, Request>,
  victims: [Victim<Request>],
  revoked: [Event<Request>],
  left: Map<Request, Work>,
) {
  require start.revokes_as_planned(victims, revoked)
  require every victim in victims {
    victim.is_for_a_claim(start.waiting, start.ledger.held, start.tree)
      and (victim.group == root or start.serves_claim_below(victim.group, left))
  }

  claim start.takes_only_what_was_borrowed(revoked, left)
  claim start.takes_only_beyond_minimums(revoked)

  prove every at, event in revoked {
    every victim in victims {
      if event == :revoked(victim.grant) and start.allows(victim, revoked[..at + 1]) {
        start.ledger.grants.get(victim.grant) is some(grant)
          and start.was_borrowed(grant.work, revoked[..at + 1], left)
          and start.is_beyond_minimum(grant.work)
      }
    }
  } by {
    allowed_means_borrowed(start, victim, revoked[..at + 1], left)
  }
}

proof fn allowed_means_borrowed<Tenant: Key + Copy + Owned, Resource: Key + Copy + Owned, Request: Key + Copy + Owned>(
  start: Scheduler<Tenant, Resource, Request>,
  victim: Victim<Request>,
  revoked: [Event<Request>],
  left: Map<Request, Work>,
) {
  spec held = start.ledger.held

  require start.allows(victim, revoked) and revoked.last() == :revoked(victim.grant)
  require victim.is_for_a_claim(start.waiting, held, start.tree)
  require victim.group == root or start.serves_claim_below(victim.group, left)

  claim start.ledger.grants.get(victim.grant) is some(grant)
    and start.was_borrowed(grant.work, revoked, left)
    and start.is_beyond_minimum(grant.work)

  claims.claims_reach_upward(start.waiting[victim.request], victim.group, held, start.tree)
  if victim.group != root { served_claims_reach_upward(start, victim.group, left) }
  claims.only_groups_have_claims_below(start.waiting.values(), held, start.tree)
  spec work = start.ledger.grants[victim.grant].work
  prove not start.tree.is_at_or_above(work.lineage.last(), victim.group)
  prove every r, _ in work.demand {
    if ledger.shields(work, victim.resource, r) { start.keeps_minimums(work, r, revoked, left) }
  }

  prove every r, amount in work.demand {
    total_of(revoked, work.lineage.last(), r, start.ledger.grants) >= amount
  }
}

proof fn served_claims_reach_upward<Tenant: Key + Copy + Owned, Resource: Key + Copy + Owned, Request: Key + Copy + Owned>(
  start: Scheduler<Tenant, Resource, Request>,
  group: Size,
  left: Map<Request, Work>,
) {
  require start.serves_claim_below(group, left)
  claim every node: Int {
    if start.tree.is_at_or_above(node, group) { start.serves_claim_below(node, left) }
  }

  prove every _, work in start.waiting {
    every node: Int {
      if claims.is_claim_below(work, group, start.ledger.held, start.tree)
          and start.tree.is_at_or_above(node, group) {
        claims.is_claim_below(work, node, start.ledger.held, start.tree)
      }
    }
  } by {
    claims.claims_reach_upward(work, group, start.ledger.held, start.tree)
  }
}

// Each group whose minimum doesn't shield a victim has had a claim from inside it granted.
proof fn honored_means_served<Tenant: Key + Copy + Owned, Resource: Key + Copy + Owned, Request: Key + Copy + Owned>(
  start: Scheduler<Tenant, Resource, Request>,
  settlement: Settlement<Request>,
  left: Map<Request, Work>,
) {
  require settlement.is_honored(left)
  require are_claims(settlement.stand_ins, start.waiting, start.ledger.held, start.tree)
  require every victim in settlement.to_revoke {
    victim.is_for_a_claim(start.waiting, start.ledger.held, start.tree)
  }

  claim every victim in settlement.to_revoke {
    victim.group == root or start.serves_claim_below(victim.group, left)
  }

  claim every victim in settlement.to_revoke {
    every node: Int {
      if start.tree.is_at_or_above(node, victim.group) {
        node == root or start.serves_claim_below(node, left)
      }
    }
  } by {
    if victim.group != root { served_claims_reach_upward(start, victim.group, left) }
  }
}

// No claim is from inside a tenant with no members, so the exception for groups can't apply to one.
proof fn leaves_keep_minimums<Tenant: Key + Copy + Owned, Resource: Key + Copy + Owned, Request: Key + Copy + Owned>(
  start: Scheduler<Tenant, Resource, Request>,
  events: [Event<Request>],
  left: Map<Request, Work>,
) {
  require start.minimums_survive(events, left)
  require start.has_claim_below(root) or revocations(events).is_empty()
  claim every node, row in start.ledger.held {
    every r, was in row {
      if start.tree.nodes[node].children.is_empty()
          and not start.loses_mixed_grant(node, r, revocations(events)) {
        was - revoked_from(node, r, start.ledger.grants, events)
          >= min(was, start.tree.minimum_of(node, r))
      }
    }
  }

  claims.only_groups_have_claims_below(start.waiting.values(), start.ledger.held, start.tree)
}

// A victim's claim is from inside every group whose minimum doesn't shield the victim.
proof fn victims_have_claims<Tenant: Key + Copy + Owned, Resource: Key + Copy + Owned, Request: Key + Copy + Owned>(
  scheduler: Scheduler<Tenant, Resource, Request>,
  victims: [Victim<Request>],
) {
  spec held = scheduler.ledger.held
  spec tree = scheduler.tree

  require every victim in victims { victim.is_for_a_claim(scheduler.waiting, held, tree) }

  claim victims.is_empty() or scheduler.has_claim_below(root)
  claim every victim in victims {
    every node: Int {
      if tree.is_at_or_above(node, victim.group) {
        (node == root or victim.group != root)
          and claims.is_claim_below(scheduler.waiting[victim.request], node, held, tree)
      }
    }
  } by {
    claims.claims_reach_upward(scheduler.waiting[victim.request], victim.group, held, tree)
  }
}

// The backlog has this scheduler's usage, and what's left in it is just what's waiting here.
spec fn Scheduler.is_mirrored_by(self, backlog: Backlog, requests: [Request]) -> Bool {
  opaque
  identical(backlog.tree, @tree)
    and backlog.held == @ledger.held
    and requests.size == backlog.works.size
    and requests.all_distinct(request => request)
    and (every request, _ in @waiting { requests.has(request) })
    and every at, request in requests {
      if backlog.is_served[at] {
        not @waiting.has(request)
      } else {
        @waiting.get(request) == backlog.works[at]
      }
    }
}

// The request at this position has the reservation. With none, no request has.
spec fn Scheduler.is_reserved_for(self, reserved: Size?, requests: [Request]) -> Bool {
  if @reservations.standing is some(standing) {
    reserved is some(at) and requests.get(at) == standing.request
  } else {
    reserved is none
  }
}

proof fn granting_keeps_mirror<Tenant: Key + Copy + Owned, Resource: Key + Copy + Owned, Request: Key + Copy + Owned>(
  before: Scheduler<Tenant, Resource, Request>,
  after: Scheduler<Tenant, Resource, Request>,
  was: Backlog,
  backlog: Backlog,
  requests: [Request],
  at: Size,
) {
  require at < requests.size and at < was.is_served.size
  require before.is_mirrored_by(was, requests) and after.has_granted(requests[at], before)
  require identical(backlog.tree, was.tree) and identical(backlog.works, was.works)
  require backlog.held == after.ledger.held
    and backlog.is_served == was.is_served.with_item_at(at, true)
  claim after.is_mirrored_by(backlog, requests)
}

spec fn Scheduler.has_same_work_as(self, before: Scheduler<Tenant, Resource, Request>) -> Bool {
  identical(@tree, before.tree)
    and identical(@ledger, before.ledger)
    and identical(@waiting, before.waiting)
}

proof fn same_work_is_eligible<Tenant: Key + Copy + Owned, Resource: Key + Copy + Owned, Request: Key + Copy + Owned>(
  scheduler: Scheduler<Tenant, Resource, Request>,
  backlog: Backlog,
  requests: [Request],
) {
  require scheduler.is_mirrored_by(backlog, requests)
  require scheduler.is_reserved_for(backlog.reserved, requests)
  claim requests.all_distinct(request => request)
  claim every at, work in backlog.works {
    if backlog.is_let_in(at) { scheduler.lets_in(work) }
  }

  claim every at, work in backlog.works {
    scheduler.keeps_out(requests[at], work) == backlog.is_kept_out(at)
  }

  claim scheduler.has_claim_below(root) == backlog.has_claim_below(root)
  claim every request, work in scheduler.waiting {
    if scheduler.is_eligible(request, work) {
      any at, same in backlog.works { same == work and backlog.is_eligible(at) }
    }
  }

  prove every group: Int {
    scheduler.has_claim_below(group) == backlog.has_claim_below(group)
  }
}

// This is `before` once the request has left the queue, and been charged to its tenant.
spec fn Scheduler.has_granted(
  self,
  request: Request,
  before: Scheduler<Tenant, Resource, Request>,
) -> Bool {
  work = before.waiting.get(request) else return false
  identical(@tree, before.tree)
    and usage.is_charged(before.ledger.held, @ledger.held, work)
    and not @waiting.has(request)
    and every other: Request {
      other == request or @waiting.get(other) == before.waiting.get(other)
    }
}

spec fn Scheduler.has_only_granted_since(
  self,
  before: Scheduler<Tenant, Resource, Request>,
) -> Bool {
  opaque
  identical(@tree, before.tree)
    and (every request, work in @waiting { before.waiting.get(request) == work })
    and usage.has_grown(before.ledger.held, @ledger.held)
}

proof fn grants_make_no_claims<Tenant: Key + Copy + Owned, Resource: Key + Copy + Owned, Request: Key + Copy + Owned>(
  before: Scheduler<Tenant, Resource, Request>,
  after: Scheduler<Tenant, Resource, Request>,
) {
  require after.has_only_granted_since(before)
  claim every _, work in after.waiting {
    every group: Int {
      if claims.is_claim_below(work, group, after.ledger.held, after.tree) {
        claims.is_claim_below(work, group, before.ledger.held, before.tree)
      }
    }
  }

  claim every group: Int {
    if after.has_claim_below(group) { before.has_claim_below(group) }
  }
}

proof fn one_more_grant<Tenant: Key + Copy + Owned, Resource: Key + Copy + Owned, Request: Key + Copy + Owned>(
  start: Scheduler<Tenant, Resource, Request>,
  before: Scheduler<Tenant, Resource, Request>,
  after: Scheduler<Tenant, Resource, Request>,
  request: Request,
) {
  require before.has_only_granted_since(start) and before.only_claims_overtook(start)
  require after.has_granted(request, before) and before.lets_in(before.waiting[request])
  claim after.has_only_granted_since(start) and after.only_claims_overtook(start)

  prove usage.has_grown(before.ledger.held, after.ledger.held)
  prove usage.has_grown(start.ledger.held, after.ledger.held)

  grants_make_no_claims(start, before)
  grants_make_no_claims(before, after)
}

proof fn still_past_claims<Tenant: Key + Copy + Owned, Resource: Key + Copy + Owned, Request: Key + Copy + Owned>(
  start: Scheduler<Tenant, Resource, Request>,
  before: Scheduler<Tenant, Resource, Request>,
  after: Scheduler<Tenant, Resource, Request>,
  request: Request,
) {
  require before.has_only_granted_since(start) and not before.has_claim_below(root)
  require after.has_granted(request, before)
  claim after.has_gone_past_claims(start)

  prove usage.has_grown(before.ledger.held, after.ledger.held)

  grants_make_no_claims(before, after)
}

spec fn Scheduler.keeps_waits_of(self, before: Scheduler<Tenant, Resource, Request>) -> Bool {
  every request, _ in @waiting {
    @reservations.waits.get(request) == before.reservations.waits.get(request)
  }
}

proof fn one_more_grant_keeps_room<Tenant: Key + Copy + Owned, Resource: Key + Copy + Owned, Request: Key + Copy + Owned>(
  start: Scheduler<Tenant, Resource, Request>,
  before: Scheduler<Tenant, Resource, Request>,
  after: Scheduler<Tenant, Resource, Request>,
  request: Request,
) {
  require before.has_only_granted_since(start) and not start.has_claim_below(root)
  require before.keeps_reservation_of(start) and before.keeps_room_of(start)
  require after.has_granted(request, before)
    and not before.keeps_out(request, before.waiting[request])
  claim after.keeps_room_of(start)

  grants_make_no_claims(start, before)
  prove not claims.is_claim_below(before.waiting[request], root, before.ledger.held, before.tree)
}
