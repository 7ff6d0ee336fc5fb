// Finds the victims of a plan that the others make needless.
//
// Victims are chosen a claim at a time, so a large one for a later claim may free enough for an
// earlier claim too. A notice that's running is still worth keeping if a claim starts sooner for
// it.
import ../amounts { Amount, amount_of, fits, is_larger, take_from }
import ../queue { Queue }
import ../tree { Tree }
import ../usage { Usage, Work }

// A victim, and when it would go. Of those that go together, the highest `harm` is spared first.
pub data Stop { work: read Work, deadline: Moment, is_noticed: Bool, harm: Size }

// Returns the positions of the stops that can be left out without delaying any of the claims, which
// are positions in `requests`. `surplus` is what's free once all the stops and claims have
// happened.
pub fn find(
  stops: [Stop],
  requests: [Work],
  claims: [Size],
  surplus: [Amount],
  held: Usage,
  tree: Tree,
) -> List<Size> {
  proved require every work in requests { work.is_in(tree) }

  // All the claims still fit.
  claim every r, amount in surplus { total_of(result, stops, r) <= amount }

  // No grant is given a new notice if there'd be room to leave it out too.
  claim every at, stop in stops { stop.is_noticed or is_settled(at, result, stops, surplus) }

  var room = copy surplus, suspects = List<Size>()
  for at, stop in reverse stops {
    invariant every each in at..stops.size {
      suspects.has(Size(each)) or is_larger(stops[each].work.demand, room)
    }

    if fits(stop.work.demand, room) { suspects.push(at) }
  }

  // No notice is given just to hurry a claim, so those that haven't had one are left out first.
  suspects.sort_by(at => -stops[at].harm)
  var needless = List<Size>()
  for done, at in suspects {
    invariant every r, amount in surplus { total_of(needless, stops, r) + room[r] == amount }
    invariant every each in suspects[..done] {
      stops[each].is_noticed or needless.has(each) or is_larger(stops[each].work.demand, room)
    }

    if not stops[at].is_noticed and take_from(edit room, stops[at].work.demand) {
      needless.push(at)
    }
  }

  prove every at, stop in stops { stop.is_noticed or is_settled(at, needless, stops, surplus) }
  suspects.retain(at => stops[at].is_noticed and fits(stops[at].work.demand, room))
  if suspects.is_empty() { return needless }

  // A grant that's spared goes on using its room, so that has to be free at each later deadline
  // too.
  is_needless = Set.of(needless)
  left = List.filled_by(stops.size, at => Size(at)).filter(at => not is_needless.has(at))
  var timeline =
    free_at_deadlines(left.map(at => stops[at]), claims.map(at => copy requests[at]), held, tree)
  suspects.sort_with((a, b) => stops[a].deadline > stops[b].deadline)
  for at in suspects {
    invariant every r, amount in surplus { total_of(needless, stops, r) + room[r] <= amount }
    invariant every each, stop in stops {
      stop.is_noticed or is_settled(each, needless, stops, surplus)
    }

    while timeline.last() is some((deadline, free)) and deadline >= stops[at].deadline {
      for r, amount in free { room[r] = min(room[r], amount) }
      _ = timeline.pop()
    }

    if take_from(edit room, stops[at].work.demand) { needless.push(at) }
  }

  needless
}

spec fn total_of(positions: [Size], stops: [Stop], r: Int) -> Int {
  positions.sum(at => if stops.get(at) is some(stop) { amount_of(stop.work.demand, r) } else { 0 })
}

// The stop is left out, or there's no room to leave it out as well.
spec fn is_settled(at: Size, needless: [Size], stops: [Stop], surplus: [Amount]) -> Bool {
  needless.has(at)
    or stops.get(at) is some(stop) and any r, amount in stop.work.demand {
      total_of(needless, stops, r) + amount > amount_of(surplus, r)
    }
}

// Returns each deadline but the last, in order, with what's free after the claims that start then.
fn free_at_deadlines(
  stops: [Stop],
  claims: [Work],
  take held: Usage,
  tree: Tree,
) -> List<(Moment, List<Amount>)> {
  proved require every work in claims { work.is_in(tree) }

  least = List.filled_by(
    tree.resource_count,
    r => Amount(claims.map(work => work.demand[r]).min() else 0),
  )
  var queue = Queue.new(tree, claims, held), timeline = List<(Moment, List<Amount>)>()
  in_order = stops.sorted_by(stop => stop.deadline)
  for at, stop in in_order {
    usage.subtract(edit held, stop.work)
    next = in_order.get(at + 1) else break
    if next.deadline == stop.deadline { continue }

    var free = usage.free(held, tree)
    queue.start_again(held)
    while fits(least, free) and queue.next(held) is some(turn) {
      if take_from(edit free, claims[turn.at].demand) {
        usage.add(edit held, claims[turn.at])
        queue.serve(turn, held)
      }
    }

    timeline.push((stop.deadline, free))
  }

  timeline
}
