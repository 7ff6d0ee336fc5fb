// How long requests with a patience have waited, and which of them has room reserved for it.

// How long a request waits before it's overdue.
pub type Patience = Duration where it >= 0s

// How long a reservation stands.
pub type Term = Duration where it > 0s

pub data Reserve { patience: Patience, term: Term }

// `since` is none until a call of `schedule` has seen the request.
pub data Wait { reserve: Reserve, since: Moment? = none }

// This subtracts, since a Moment plus a Duration stops at the end of time, and would come early.
pub fn Wait.is_overdue(self, now: Moment) -> Bool {
  claim result
    == (@since is some(start) and now.micros() >= start.micros() + @reserve.patience.micros())

  @since is some(start) and now - start >= @reserve.patience
}

pub data Reservation<Id: Key + Copy + Owned> { request: Id, until: Moment }

pub type Reservations<Id: Key + Copy + Owned> {
  // Just the waiting requests that have a patience.
  pub readonly waits: Map<Id, Wait> = Map(),
  pub readonly standing: Reservation<Id>? = none,
  // After a lapse, none begins until the requests that were kept out have had a chance at the room.
  pub readonly is_paused: Bool = false,
}
  claim if @standing is some(reservation) { @waits.has(reservation.request) and not @is_paused }

pub fn Reservations.empty() -> Reservations<Id> { Reservations {} }

pub fn Reservations.add(edit self, request: Id, reserve: Reserve) {
  @waits.put(request, Wait { reserve })
}

// Forgets a request that's no longer waiting, and ends its reservation if it has one.
pub fn Reservations.remove(edit self, request: Id) {
  if @waits.is_empty() { return }
  if @standing?.request == request { @standing = none }
  @waits.swap_remove(request)
}

pub fn Reservations.start_waits(edit self, now: Moment) {
  claim @standing == old @standing
  claim every request: Id {
    @waits.get(request)
      == (old @waits).get(request).map(was => Wait { ..was, since: was.since else now })
  }

  for _, edit wait in @waits {
    if wait.since is none { wait.since = now }
  }
}

// Returns when the reservation ends.
pub fn Reservations.begin(edit self, request: Id, now: Moment) -> Moment {
  proved require not @is_paused

  until = now + @waits[request].reserve.term
  @standing = Reservation { request, until }
  until
}

pub fn Reservations.lapse(edit self, now: Moment) {
  if @standing.take() is some(reservation) { @waits[reservation.request].since = now }
  @is_paused = true
}

pub fn Reservations.resume(edit self) { @is_paused = false }
