// The steps of `Scheduler.schedule`.

part of fairshare

fn Scheduler.settle_due_notices(
  edit self,
  now: Moment,
  edit events: List<Event<Request>>,
  edit spared: List<Request>,
) -> Settlement<Request> {
  spec before = old @ledger.grants
  proved require events.is_empty()
  claim only_due_are_gone(before, @ledger.grants, now) and no_new_notices(before, @ledger.grants)
  claim only_due_are_revoked(before, events, now)
  claim @is_told_by(events, old self, old events)
  claim long_notices_stand(before, @ledger.grants, now, @notice)
  claim (old self).cuts_only_groups_of(result.to_revoke, events)
  claim (old self).revokes_as_planned(result.to_revoke, revocations(events))
  claim (old self).has_claim_below(root) or revocations(events).is_empty()
  claim (old self).has_claim_below(root) or @ledger.held == old @ledger.held
  claim revocations_come_first(events)
  claim every victim in result.to_revoke {
    victim.is_for_a_claim(@waiting, old @ledger.held, @tree)
  }

  claim are_claims(result.stand_ins, @waiting, old @ledger.held, @tree)

  due = @memory.victims.filter(request => {
    @ledger.grants.get(request) is some(grant) and grant.is_due(now)
  })

  if due.is_empty() { return Settlement {} }

  // Much may have changed since the notices were given, so only the grants that are still
  // victims may be revoked.
  victims = @decide(now, is_due: true).victims
  var settlement = settle(@view(), victims, Set.of(due), @may_keep_out(now))

  // If the clock has gone back, what starts again would keep coming due before these.
  if not settlement.to_restart.is_empty() {
    settlement.to_restart += @memory.victims.filter(request => {
      @deadline_of(request) is some(deadline) and deadline > now + @notice
    })

    // Only a running notice starts again, and not if a shorter one would bring its deadline
    // forward.
    settlement.to_restart.retain(request => {
      @deadline_of(request) is not none and not @outlasts_new_notice(request, now)
    })
  }

  @memory.note_takings(settlement.to_revoke, View(@tree, @ledger, @waiting))
  proof victims_have_claims(self, settlement.to_revoke)
  @revoke_planned(settlement.to_revoke, now, edit events)
  spec revoked = revocations(events)
  for request in due + settlement.to_restart {
    invariant only_due_are_gone(before, @ledger.grants, now)
      and no_new_notices(before, @ledger.grants)
    invariant long_notices_stand(before, @ledger.grants, now, @notice)
    invariant @is_told_by(events, old self, old events) and revocations(events) == revoked

    @spare(request, edit events, edit spared)
  }

  settlement
}

// Whether the request has a longer notice than is given now, and a new one would end sooner.
fn Scheduler.outlasts_new_notice(self, request: Request, now: Moment) -> Bool {
  @ledger.grants.get(request)?.notice is some(given)
    and given.length > @notice
    and given.deadline() > now + @notice
}

fn Scheduler.revoke_planned(
  edit self,
  victims: [Victim<Request>],
  now: Moment,
  edit events: List<Event<Request>>,
) {
  spec before = old @ledger.grants
  proved require events.is_empty()
  claim only_due_are_gone(before, @ledger.grants, now) and no_new_notices(before, @ledger.grants)
  claim only_due_are_revoked(before, events, now)
  claim @is_told_by(events, old self, old events)
  claim every id, grant in @ledger.grants { identical(before.get(id), some(grant)) }
  claim (old self).cuts_only_groups_of(victims, events)
  claim (old self).revokes_as_planned(victims, revocations(events))
  claim if victims.is_empty() { events.is_empty() and @ledger.held == old @ledger.held }
  claim every event in events { event is :revoked(_) }

  for victim in victims {
    invariant only_due_are_gone(before, @ledger.grants, now)
    invariant every id, grant in @ledger.grants { identical(before.get(id), some(grant)) }
    invariant only_due_are_revoked(before, events, now)
    invariant @is_told_by(events, old self, old events)
    invariant if victims.is_empty() { events.is_empty() and @ledger.held == old @ledger.held }
    invariant every event in events { event is :revoked(_) }
    invariant (old self).accounts_for(@ledger.held, events)
    invariant (old self).revokes_as_planned(victims, revocations(events))
    invariant every node, row in old @ledger.held {
      every r, was in row {
        @ledger.held[node][r] >= min(was, @tree.minimum_of(node, r))
          or (old self).loses_mixed_grant(node, r, revocations(events))
          or any each in victims { @tree.is_at_or_above(node, each.group) }
      }
    }

    spec earlier = revocations(events)
    @revoke_if_due(victim, now, edit events)
    proof if revocations(events) != earlier {
      prove revocations(events) == earlier + [Event<Request>.revoked(victim.grant)]
      prove (old self).accounts_for(@ledger.held, events)
      prove (old self).allows(victim, revocations(events))
      one_more_revocation(old self, victims, victim, earlier)
    }
  }
}

fn Scheduler.revoke_if_due(
  edit self,
  victim: Victim<Request>,
  now: Moment,
  edit events: List<Event<Request>>,
) {
  claim @is_told_by(events, old self, old events)
  claim every before: Map<Request, Grant> {
    if identical(before.get(victim.grant), (old @ledger.grants).get(victim.grant)) {
      every node, row in old @ledger.held {
        every r, was in row {
          @ledger.held[node][r] + revoked_from(node, r, before, events)
            == was + revoked_from(node, r, before, old events)
        }
      }
    }
  }

  if @ledger.revoke_if_due(victim.grant, victim.group, victim.resource, now, @tree) {
    events.push(:revoked(victim.grant))
  }
}

fn Scheduler.lapse_if_due(edit self, now: Moment, edit events: List<Event<Request>>) {
  claim @is_told_by(events, old self, old events)
  claim revocations(events) == revocations(old events)
  claim if revocations_come_first(old events) { revocations_come_first(events) }
  claim if (old self).must_lapse(now) { @reservations.is_paused } else { identical(self, old self) }

  standing = @reservations.standing else return
  if now < standing.until and not @is_larger_than_capacity(standing.request) { return }
  @reservations.lapse(now)
  events.push(:lapsed(standing.request))
}

// Returns whether it granted any request that wasn't a claim at its turn.
fn Scheduler.grant_waiting(edit self, now: Moment, edit events: List<Event<Request>>) -> Bool {
  claim every id, _ in old @ledger.grants { @ledger.grants.has(id) }
  claim no_new_notices(old @ledger.grants, @ledger.grants)
  claim every id, grant in old @ledger.grants { @ledger.grants[id].notice == grant.notice }
  claim revocations(events) == revocations(old events)
  claim if revocations_come_first(old events) { revocations_come_first(events) }
  claim @is_told_by(events, old self, old events)
  claim @has_nothing_eligible()

  // If my claim is still waiting afterward, all that got ahead of it in my groups were claims too.
  claim @only_claims_overtook(old self)

  claim @keeps_reservation_of(old self) and @reserves_only_overdue(old self, now)
  claim (old self).has_claim_below(root) or @keeps_room_of(old self)
  claim @reservations.is_paused == old @reservations.is_paused
  claim if result { @has_gone_past_claims(old self) }
  claim @keeps_waits_of(old self)

  requests = @waiting.keys()
  works = @waiting.values()
  tree = copy @tree
  var queue = Queue.new(tree, works, @ledger.held)
  if @reservations.standing is some(standing) {
    at = @waiting.position(standing.request) else panic("a reserved request is waiting")
    queue.reserve(Size(at), @ledger.held)
  }

  // The first overdue request whose turn came when it didn't fit.
  var passed_over: Size? = none
  var is_past_claims = false
  is_watching = not @reservations.is_paused and not @reservations.waits.is_empty()
  loop {
    invariant if revocations_come_first(old events) { revocations_come_first(events) }

    // Granting starts no notice.
    invariant no_new_notices(old @ledger.grants, @ledger.grants)

    // It leaves those that are running as they are.
    invariant every id, grant in old @ledger.grants {
      @ledger.grants.get(id) is some(kept) and kept.notice == grant.notice
    }

    // Granting makes no new claims, so what has passed one so far was a claim from the start.
    invariant @has_only_granted_since(old self) and @only_claims_overtook(old self)
    invariant queue.is_ready(@ledger.held) and @is_mirrored_by(queue.backlog, requests)

    // A reservation stands until its request is granted, and a new one is for an overdue request.
    invariant @keeps_reservation_of(old self) and @reserves_only_overdue(old self, now)

    // Only a claim takes room that was gathered.
    invariant (old self).has_claim_below(root) or @keeps_room_of(old self)
    invariant @keeps_waits_of(old self)

    // Once something that isn't a claim has been granted, no claim is left.
    invariant if is_past_claims { @has_gone_past_claims(old self) }

    // The queue keeps out just the work that the scheduler's reservation does.
    invariant @is_reserved_for(queue.backlog.reserved, requests)
    invariant if passed_over is some(at) {
      is_watching
        and @reservations.standing is none
        and not @has_claim_below(root)
        and requests.get(at) is some(request)
        and @needs_room(request, now)
    }

    proof same_work_is_eligible(self, queue.backlog, requests)
    turn = queue.next(@ledger.held) else return is_past_claims
    spec before = self
    spec offered = queue.backlog
    if is_watching and @reservations.standing is none and turn.guarantor == root {
      if not @fits(works[turn.at]) {
        if passed_over is none
            and @reservations.waits.get(requests[turn.at]) is some(wait)
            and @is_overdue(requests[turn.at], wait, now) {
          passed_over = turn.at
        }
      } else if passed_over.take() is some(at) {
        @reserve(requests[at], now, edit events)
        queue.reserve(at, @ledger.held)
        continue
      }
    }

    if @grant(requests[turn.at], works[turn.at], edit events) {
      queue.serve(turn, @ledger.held)
      if turn.guarantor == root { is_past_claims = true }
      proof one_more_grant(old self, before, self, requests[turn.at])
      proof if is_past_claims { still_past_claims(old self, before, self, requests[turn.at]) }
      proof if not (old self).has_claim_below(root) {
        one_more_grant_keeps_room(old self, before, self, requests[turn.at])
      }

      spec served = queue.backlog
      proof granting_keeps_mirror(before, self, offered, served, requests, turn.at)
      if queue.backlog.reserved == turn.at { queue.reserve(none, @ledger.held) }
    }
  }
}

fn Scheduler.fits(self, work: Work) -> Bool {
  claim result == claims.is_within(work, root, @ledger.held, @tree)

  minimums.fits_under(work.demand, root, @ledger.held, @tree)
}

fn Scheduler.is_larger_than_capacity(self, request: Request) -> Bool {
  claim @waiting.get(request) is some(work) and result == @exceeds_capacity(work)

  any r, amount in @waiting[request].demand { amount > @tree.capacity()[r] }
}

// A request that's larger than the capacity doesn't count.
fn Scheduler.is_overdue(self, request: Request, wait: Wait, now: Moment) -> Bool {
  wait.is_overdue(now) and not @is_larger_than_capacity(request)
}

// Whether a reservation stands, or could begin at this time.
fn Scheduler.may_keep_out(self, now: Moment) -> Bool {
  if @reservations.is_paused { return false }
  @reservations.standing is not none
    or @reservations.waits.any((request, wait) => @is_overdue(request, wait, now))
}

// Begins a reservation. No other function does.
fn Scheduler.reserve(edit self, request: Request, now: Moment, edit events: List<Event<Request>>) {
  proved require @reservations.standing is none and @needs_room(request, now)
  proved require not @reservations.is_paused

  // Something that isn't a claim was about to pass the request.
  proved require not @has_claim_below(root) and not @has_nothing_eligible()

  claim @has_same_work_as(old self) and identical(@reservations.waits, old @reservations.waits)
  claim @status(request) == :reserved(now + @reservations.waits[request].reserve.term)
  claim @is_told_by(events, old self, old events)
  claim revocations(events) == revocations(old events)
  claim if revocations_come_first(old events) { revocations_come_first(events) }

  until = @reservations.begin(request, now)
  events.push(:reserved(request, until))
}

// Grants a waiting request if it fits, and returns whether it did. No other function grants.
fn Scheduler.grant(
  edit self,
  request: Request,
  work: Work,
  edit events: List<Event<Request>>,
) -> Bool {
  proved require @waiting.get(request) == work

  // Nobody gets ahead of a claim without one.
  proved require @lets_in(work)

  // Only a claim takes room that's reserved for another request.
  proved require not @keeps_out(request, work)

  // At each level, no eligible tenant has a smaller weighted dominant share.
  proved require every id, other in @waiting {
    if @is_eligible(id, other) { order.goes_first(work, other, @ledger.held, @tree) }
  }

  claim result == claims.is_within(work, root, old @ledger.held, @tree)
  claim if result { @has_granted(request, old self) } else { identical(self, old self) }
  claim @has_same_waits_as(old self, apart_from: request)
  claim @reservations.standing
    == if result and (old @reservations.standing)?.request == request {
      none
    } else {
      old @reservations.standing
    }

  claim every id, _ in old @ledger.grants { @ledger.grants.has(id) }
  claim no_new_notices(old @ledger.grants, @ledger.grants)
  claim every id, grant in old @ledger.grants { @ledger.grants[id].notice == grant.notice }
  claim revocations(events) == revocations(old events) and @notice == old @notice
  claim @is_told_by(events, old self, old events)

  if not @ledger.grant(request, work, @tree.capacity()) { return false }
  @reservations.remove(request)
  @waiting.swap_remove(request)
  events.push(:granted(request))
  true
}

// Decides again which grants are to go, now that the call's revocations and grants are done, and
// makes the notices match.
fn Scheduler.renew_notices(
  edit self,
  to_restart: [Request],
  now: Moment,
  edit events: List<Event<Request>>,
  edit spared: List<Request>,
) {
  claim every id, _ in old @ledger.grants { @ledger.grants.has(id) }
  claim new_notices_are_announced(old @ledger.grants, @ledger.grants, events, now, @notice)
  claim no_notice_is_replaced(old @ledger.grants, @ledger.grants)
  claim revocations(events) == revocations(old events)
  claim if revocations_come_first(old events) { revocations_come_first(events) }
  claim @is_told_by(events, old self, old events)
  claim identical(@ledger.held, old @ledger.held)
  claim @memory.victims.is_empty() or @has_claim_below(root)

  if not events.is_empty() { @memory.note(:event) }
  decision = @decide(now, is_due: false, to_restart: to_restart)
  proof victims_have_claims(self, decision.victims)
  withheld = @too_soon_for_notice(decision.victims, to_restart, now)
  grants = decision.victims.map(victim => victim.grant)
  @update_notices(grants, withheld, now, edit events, edit spared)
  @memory.end_call(decision, spared, @submitted, View(@tree, @ledger, @waiting))
}

// Returns the victims whose notices are withheld. They're to start again, but would only be spared
// again if they started now, since a longer one would still be running. With a notice of 0, they'd
// come due in every call.
fn Scheduler.too_soon_for_notice(
  self,
  victims: [Victim<Request>],
  to_restart: [Request],
  now: Moment,
) -> Set<Request> {
  if to_restart.is_empty() and @memory.withheld.is_empty() { return Set() }
  due = victims.map(victim => victim.grant).filter(grant => not @outlasts_new_notice(grant, now))
  if due.size == victims.size { return Set() }
  later = settle(@view(), victims, Set.of(due), @may_keep_out(now))
  Set.of(later.to_restart).intersection(Set.of(to_restart).union(@memory.withheld))
}

// Leaves exactly these grants under notice, apart from those whose notices are withheld. Those that
// were already keep their deadlines.
fn Scheduler.update_notices(
  edit self,
  victims: [Request],
  take withheld: Set<Request>,
  now: Moment,
  edit events: List<Event<Request>>,
  edit spared: List<Request>,
) {
  claim every id, _ in old @ledger.grants { @ledger.grants.has(id) }
  claim new_notices_are_announced(old @ledger.grants, @ledger.grants, events, now, @notice)
  claim no_notice_is_replaced(old @ledger.grants, @ledger.grants)
  claim revocations(events) == revocations(old events)
  claim if revocations_come_first(old events) { revocations_come_first(events) }
  claim @is_told_by(events, old self, old events)
  claim @memory.victims == victims and identical(@ledger.held, old @ledger.held)

  if not @memory.victims.is_empty() {
    is_victim = Set.of(victims)
    earlier = copy @memory.victims
    for done, request in earlier {
      invariant @is_told_by(events, old self, old events)
      invariant no_new_notices(old @ledger.grants, @ledger.grants)
      invariant every id, grant in old @ledger.grants {
        if is_victim.has(id) {
          @ledger.grants.get(id) is some(kept) and kept.notice == grant.notice
        }
      }

      invariant every id, grant in @ledger.grants {
        grant.notice is none or is_victim.has(id) or earlier[done..].has(id)
      }

      if not is_victim.has(request) { @spare(request, edit events, edit spared) }
    }
  }

  @memory.set_victims(victims, withheld)
  for request in victims {
    invariant @is_told_by(events, old self, old events)
    invariant new_notices_are_announced(old @ledger.grants, @ledger.grants, events, now, @notice)
    invariant no_notice_is_replaced(old @ledger.grants, @ledger.grants)
    invariant every id, grant in old @ledger.grants {
      if victims.has(id) and grant.notice is some(was) {
        @ledger.grants.get(id) is some(kept) and kept.notice == was
      }
    }

    if not @memory.withheld.has(request) { @give_notice(request, now, edit events) }
  }
}

// Starts a victim's notice, unless it has one.
fn Scheduler.give_notice(
  edit self,
  request: Request,
  now: Moment,
  edit events: List<Event<Request>>,
) {
  proved require @memory.victims.has(request)
  claim @is_told_by(events, old self, old events)

  if @deadline_of(request) is not none { return }
  @ledger.give_notice(request, GivenNotice { start: now, length: @notice, round: @memory.round() })
  events.push(:noticed(request, now + @notice))
}

// Cancels a request's notice, if it still has one.
fn Scheduler.spare(
  edit self,
  request: Request,
  edit events: List<Event<Request>>,
  edit spared: List<Request>,
) {
  claim @is_told_by(events, old self, old events)

  if @deadline_of(request) is none { return }
  @ledger.cancel_notice(request)
  events.push(:spared(request))
  spared.push(request)
}

// Decides which grants are to go. The map in core/preemption/plan.stet says how. Victims whose
// notices are to start again keep their places, so that the same ones are chosen again.
fn Scheduler.decide(
  self,
  now: Moment,
  is_due: Bool,
  to_restart: [Request] = [],
) -> Decision<Request> {
  claim every victim in result.victims { victim.is_for_a_claim(@waiting, @ledger.held, @tree) }

  is_between_notices = Set.of(to_restart + @memory.withheld.keys())
  earlier = @memory.victims.filter(
    request => @deadline_of(request) is not none or is_between_notices.has(request)
  )
  @memory.decide(@view(), Brief {
    earlier,
    now,
    is_due,
    notice: @notice,
    search_limit: @search_limit,
    repeaters: @memory.repeaters(@view()),
    may_keep_out: @may_keep_out(now),
  })
}
