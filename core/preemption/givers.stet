// The candidates that may still be able to give up one resource, for one group's claims. They're
// offered from the last position down. One that isn't put back is never looked at again.
pub type Givers {
  // No position below this has been offered yet.
  fresh: Size,
  // Those that were put back, in rising order.
  returned: List<Size> = [],
  offered: List<Size> = [],
}

pub fn Givers.new(count: Size) -> Givers { Givers { fresh: count } }

pub fn Givers.peek(self) -> Size? { @returned.last() else Size.of(@fresh - 1) }

// Moves past the candidate that `peek` returns.
pub fn Givers.advance(edit self) {
  @offered.push(@peek() else panic("a candidate is left"))
  if @returned.pop() is none { @fresh -= 1 }
}

// Returns each candidate that has been offered, one at a time, in the order to put them back.
pub fn Givers.recall(edit self) -> Size? { @offered.pop() }

pub fn Givers.put_back(edit self, candidate: Size) { @returned.push(candidate) }
