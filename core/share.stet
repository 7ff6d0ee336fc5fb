// Weighted dominant shares. They're exact fractions, since floats would call two shares equal once
// amounts are as large as a disk's bytes.
import ./amounts { Amount }

// A tenant with twice the weight is entitled to twice the dominant share.
pub type Weight = Int where it >= 1

// The fraction held / (capacity * weight).
pub data Share { held: Amount, capacity: Int, weight: Weight } where capacity >= 1

// Returns the largest fraction that's held of any resource, divided by the weight. A resource with
// no capacity doesn't count.
pub fn dominant(held: [Amount], capacity: [Amount], weight: Weight) -> Share {
  require held.size == capacity.size
  claim result.weight == weight
  claim every r, whole in capacity {
    if whole > 0 { held[r] * result.capacity <= result.held * whole }
  }

  claim result.held == 0
    or any r, whole in capacity { result.held == held[r] and result.capacity == whole }

  var largest = Share { held: 0, capacity: 1, weight }
  for r, whole in capacity {
    if whole > 0 and i128(held[r]) * largest.capacity > i128(largest.held) * whole {
      largest = Share { held: held[r], capacity: whole, weight }
    }
  }

  largest
}

pub fn Share.is_below(self, other: Share) -> Bool {
  claim result == (@held * other.capacity * other.weight < other.held * @capacity * @weight)

  product(@held, other.capacity, other.weight) < product(other.held, @capacity, @weight)
}

const base: i128 = 1 << 63

// Returns a * b * c as two digits in `base`, since it can be too large for an i128.
fn product(a: Amount, b: Amount, c: Amount) -> (i128, i128) {
  claim result.0 * base + result.1 == a * b * c and 0 <= result.1 < base

  first = i128(a) * b
  low = first % base * c
  (first / base * c + low / base, low % base)
}
