// Quantities of resources. Inside the package, a resource is a position in a list of amounts.

// A quantity of one resource, in a unit that the user chooses.
pub type Amount = Int where it >= 0

pub fn zeros(count: Size) -> List<Amount> { List.filled(count, Amount(0)) }

// Returns a resource in which `demand` on top of `used` would pass `limit`. Resources that aren't
// asked for don't count, even if they're past the limit already.
pub fn shortage(demand: [Amount], used: [Amount], limit: [Amount]) -> Size? {
  require demand.size == used.size and demand.size == limit.size
  claim if result is some(r) {
    r < demand.size and demand[r] > 0 and used[r] + demand[r] > limit[r]
  }

  claim if result is none {
    every r, amount in demand { amount == 0 or used[r] + amount <= limit[r] }
  }

  for r, amount in demand {
    if amount > 0 and amount > limit[r] - used[r] { return r }
  }

  none
}

pub fn add(edit total: [Amount], more: [Amount], times: Int = 1) {
  require total.size == more.size
  claim every r, amount in more { total[r] == (old total)[r] + times * amount }

  for r, amount in more { total[r] += times * amount }
}

pub spec fn is_larger(demand: [Amount], room: [Amount]) -> Bool {
  any r, amount in demand { amount > amount_of(room, r) }
}

pub fn fits(demand: [Amount], room: [Amount]) -> Bool {
  claim result != is_larger(demand, room)

  every r, amount in demand { amount <= room[r] }
}

// Takes the demand out of the room if it fits, and returns whether it did.
pub fn take_from(edit room: [Amount], demand: [Amount]) -> Bool {
  claim result != is_larger(demand, old room) and room.size == old room.size
  claim every r, was in old room {
    room[r] == was - if result { amount_of(demand, r) } else { 0 }
  }

  if not fits(demand, room) { return false }
  add(edit room, demand, -1)
  true
}

// The amount of resource r, for claims, which need an answer for any position.
pub spec fn amount_of(amounts: [Amount], r: Int) -> Int { amounts.get(r) else 0 }
