// When a request that keeps being passed over may have room reserved for it.

// How long a request waits before it's overdue.
pub type Patience = Duration where it >= 0s

// How long a reservation stands.
pub type Term = Duration where it > 0s

pub data Reserve { patience: Patience, term: Term }

// `since` is none until a call of `schedule` has seen the request.
pub data Wait { reserve: Reserve, since: Moment? = none }

// This subtracts, since a Moment plus a Duration stops at the end of time, and would come early.
pub fn Wait.is_overdue(self, now: Moment) -> Bool {
  claim result
    == (@since is some(start) and now.micros() >= start.micros() + @reserve.patience.micros())

  @since is some(start) and now - start >= @reserve.patience
}

pub data Reservation<Id: Key + Copy + Owned> { request: Id, until: Moment }
