// The steps of `Scheduler.schedule`.

part of fairshare

fn Scheduler.settle_due_notices(edit self, now: Moment, edit events: List<Event<Request>>) {
  spec before = old @ledger.grants
  claim only_due_are_gone(before, @ledger.grants, now, @notice)
    and no_new_notices(before, @ledger.grants)
  claim if (old events).is_empty() { only_due_are_revoked(before, events, now, @notice) }
  claim @is_told_by(events, old self, old events)

  due = @victims.filter(request => {
    @ledger.grants.get(request) is some(grant) and grant.is_due(now, @notice)
  })

  if due.is_empty() { return }

  // Much may have changed since the notices were given, so only those in a fresh plan are enforced.
  for victim in @plan().victims {
    invariant only_due_are_gone(before, @ledger.grants, now, @notice)
      and no_new_notices(before, @ledger.grants)
    invariant if (old events).is_empty() { only_due_are_revoked(before, events, now, @notice) }

    if @ledger.revoke_if_due(victim.grant, victim.group, now, @notice, @tree) {
      events.push(:revoked(victim.grant))
    }
  }

  for request in due {
    invariant only_due_are_gone(before, @ledger.grants, now, @notice)
      and no_new_notices(before, @ledger.grants)
    invariant if (old events).is_empty() { only_due_are_revoked(before, events, now, @notice) }

    @spare(request, edit events)
  }
}

fn Scheduler.grant_waiting(edit self, edit events: List<Event<Request>>) {
  claim every id, _ in old @ledger.grants { @ledger.grants.has(id) }
  claim no_new_notices(old @ledger.grants, @ledger.grants)
  claim every event in events { event is not :revoked(_) or (old events).has(event) }
  claim @is_told_by(events, old self, old events)

  requests = @waiting.keys()
  works = @waiting.values()
  tree = copy @tree
  var queue = Queue.new(tree, works, @ledger.held)
  while queue.next(@ledger.held) is some(turn) {
    invariant @is_told_by(events, old self, old events)

    if @grant(requests[turn.at], works[turn.at], edit events) { queue.serve(turn, @ledger.held) }
  }
}

// Grants a waiting request if it fits, and returns whether it did.
fn Scheduler.grant(
  edit self,
  request: Request,
  work: Work,
  edit events: List<Event<Request>>,
) -> Bool {
  require @waiting.has(request)
  proved require work.is_in(@tree)
  claim @is_told_by(events, old self, old events)

  if not @ledger.grant(request, work, @tree.capacity()) { return false }
  @waiting.swap_remove(request)
  events.push(:granted(request))
  true
}

// Leaves exactly these grants under notice. Those that were already keep their deadlines.
fn Scheduler.update_notices(
  edit self,
  victims: [Request],
  now: Moment,
  edit events: List<Event<Request>>,
) {
  claim every id, _ in old @ledger.grants { @ledger.grants.has(id) }
  claim new_notices_are_announced(old @ledger.grants, @ledger.grants, events, now, @notice)
  claim every event in events { event is not :revoked(_) or (old events).has(event) }
  claim @is_told_by(events, old self, old events)

  is_victim = Set.of(victims)
  earlier = copy @victims
  for done, request in earlier {
    invariant @is_told_by(events, old self, old events)
    invariant no_new_notices(old @ledger.grants, @ledger.grants)
    invariant every id, grant in @ledger.grants {
      grant.noticed_at is none or is_victim.has(id) or earlier[done..].has(id)
    }

    if not is_victim.has(request) { @spare(request, edit events) }
  }

  @victims = victims
  for request in victims {
    invariant @is_told_by(events, old self, old events)
    invariant new_notices_are_announced(old @ledger.grants, @ledger.grants, events, now, @notice)

    @give_notice(request, now, edit events)
  }
}

// Starts a victim's notice, unless it has one.
fn Scheduler.give_notice(
  edit self,
  request: Request,
  now: Moment,
  edit events: List<Event<Request>>,
) {
  proved require @victims.has(request)
  claim @is_told_by(events, old self, old events)

  if @deadline_of(request) is not none { return }
  @ledger.give_notice(request, now)
  events.push(:noticed(request, now + @notice))
}

// Cancels a request's notice, if it still has one.
fn Scheduler.spare(edit self, request: Request, edit events: List<Event<Request>>) {
  claim @is_told_by(events, old self, old events)

  if @deadline_of(request) is none { return }
  @ledger.cancel_notice(request)
  events.push(:spared(request))
}

fn Scheduler.plan(self) -> reclaim.Plan<Request> {
  reclaim.plan(@tree, @ledger, @waiting, @victims, @search_limit)
}

spec fn no_new_notices<Id: Key + Copy + Owned>(
  before: Map<Id, Grant>,
  after: Map<Id, Grant>,
) -> Bool {
  every id, grant in after {
    grant.noticed_at is none or (before.get(id) is some(was) and was.noticed_at == grant.noticed_at)
  }
}

// A caller who had kept up as far as `earlier`, when the scheduler was `before`, still has.
spec fn Scheduler.is_told_by(
  self,
  events: [Event<Request>],
  before: Scheduler<Tenant, Resource, Request>,
  earlier: [Event<Request>],
) -> Bool {
  every request: Request {
    every start: Status? {
      if follow(start, earlier, request) == :knows(before.status(request)) {
        follow(start, events, request) == :knows(@status(request))
      }
    }
  }
}
