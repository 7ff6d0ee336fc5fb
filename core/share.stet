// Weighted dominant shares. They're exact fractions, since floats would call two shares equal once
// amounts are as large as a disk's bytes.
import ./amounts { Amount }

// A tenant with twice the weight is entitled to twice the dominant share.
pub type Weight = Int where it >= 1

// The fraction held / (capacity * weight).
pub data Share { held: Amount, capacity: Int, weight: Weight } where capacity >= 1

// Returns the largest fraction that's held of any resource, divided by the weight. A resource with
// no capacity doesn't count.
pub fn dominant(held: [Amount], capacity: [Amount], weight: Weight) -> Share {
  require held.size == capacity.size
  claim result.weight == weight
  claim every r, whole in capacity {
    if whole > 0 { held[r] * result.capacity <= result.held * whole }
  }

  claim result.held == 0
    or any r, whole in capacity { result.held == held[r] and result.capacity == whole }

  var largest = Share { held: 0, capacity: 1, weight }
  for r, whole in capacity {
    if whole > 0 and i128(held[r]) * largest.capacity > i128(largest.held) * whole {
      largest = Share { held: held[r], capacity: whole, weight }
    }
  }

  largest
}

pub fn Share.is_below(self, other: Share) -> Bool {
  claim result == (@held * other.capacity * other.weight < other.held * @capacity * @weight)

  product(@held, other.capacity, other.weight) < product(other.held, @capacity, @weight)
}

const base: i128 = 1 << 63

// Returns a * b * c as two digits in `base`, since it can be too large for an i128. With shifts and
// masks it needs no overflow guard, and a Heap's order is only proved for a comparison that has
// none.
fn product(a: Amount, b: Amount, c: Amount) -> (i128, i128) {
  claim result.0 * base + result.1 == a * b * c and 0 <= result.1 < base

  first = i128(a) * b
  low = (first & (base - 1)) * c
  ((first >> 63) * c + (low >> 63), low & (base - 1))
}

// a / b <= c / d <= e / f, without dividing.
proof fn fractions_chain(a: Int, b: Int, c: Int, d: Int, e: Int, f: Int) {
  require b > 0 and d > 0 and f > 0
  claim if a * d <= c * b and c * f <= e * d { a * f <= e * b }
}

pub proof fn shares_are_ordered(x: Share, y: Share, z: Share) {
  claim if x.is_below(z) { x.is_below(y) or y.is_below(z) }

  fractions_chain(
    z.held,
    z.capacity * z.weight,
    y.held,
    y.capacity * y.weight,
    x.held,
    x.capacity * x.weight,
  )
}
