// The claims on `Scheduler.schedule` are written in terms of these definitions.

part of fairshare

// What a caller who acts on the events alone takes a request's status to be. It's confused by an
// event that can't follow from that, such as a second grant, or a revocation without a notice.
spec type Belief = knows(Status?) | confused

spec fn follow<Id: Key + Copy + Owned>(start: Status?, events: [Event<Id>], id: Id) -> Belief {
  last = events.last() else return :knows(start)
  :knows(status) = follow(start, events[..events.size - 1], id) else return :confused
  match last {
    :granted(about) if about == id => if status == :waiting { :knows(:granted) } else { :confused }
    :noticed(about, deadline) if about == id => if status == :granted {
      :knows(:under_notice(deadline))
    } else {
      :confused
    }
    :spared(about) if about == id => if status is some(:under_notice(_)) {
      :knows(:granted)
    } else {
      :confused
    }
    :revoked(about) if about == id => if status is some(:under_notice(_)) {
      :knows(none)
    } else {
      :confused
    }
    else => :knows(status)
  }
}

// No grant is lost before it has had its full notice.
spec fn only_due_are_gone<Id: Key + Copy + Owned>(
  before: Map<Id, Grant>,
  after: Map<Id, Grant>,
  now: Moment,
  notice: Duration,
) -> Bool {
  every id, grant in before { after.has(id) or grant.is_due(now, notice) }
}

// Nor does an event say that one is.
spec fn only_due_are_revoked<Id: Key + Copy + Owned>(
  before: Map<Id, Grant>,
  events: [Event<Id>],
  now: Moment,
  notice: Duration,
) -> Bool {
  every event in events {
    if event is :revoked(id) { before.get(id) is some(grant) and grant.is_due(now, notice) }
  }
}

// A notice is never backdated, and never starts without an event that gives its deadline.
spec fn new_notices_are_announced<Id: Key + Copy + Owned>(
  before: Map<Id, Grant>,
  after: Map<Id, Grant>,
  events: [Event<Id>],
  now: Moment,
  notice: Duration,
) -> Bool {
  every id, grant in after {
    if grant.noticed_at is some(start) {
      (before.get(id) is some(was) and was.noticed_at == start)
        or (start == now and events.has(:noticed(id, now + notice)))
    }
  }
}
