// Cutting a plan back can leave it with no transfer at all, though some claim's would reach it if
// it were the only one. This looks for such a claim, so that claims on siblings can't hold each
// other up for good.

part of planner

// Grants with the same tenant and demand would all have the same effect.
type Kind = (Size, List<Amount>)

// A try for the blocked claim at position `first`, which may take no more than `caps` allows of
// each kind. With no caps, it goes on to the next claim that finds room.
data Attempt { first: Size, caps: List<(Kind, Int)> = [] }

// Returns the plan with room for one more of the blocked claims, if that room would reach it. Each
// attempt that misses is paid for out of `search_limit`.
fn Planner.with_one_transfer<Id: Key + Copy + Owned>(
  self,
  blocked_turns: [Turn],
  view: View<Id>,
  brief: Brief<Id>,
) -> Plan<Id>? {
  proved require @is_planning(view) and @takes_only_for_claims()
  proved require every turn in blocked_turns { @is_claim(turn) }
  claim if result is some(found) { are_for_claims(found.victims, view) }

  turns = blocked_turns.filter(
    turn => @blocked.has(turn.at) and @is_within_minimum(turn, @search.planned)
  )
  var attempts = Deque<Attempt>(), seen = Set<Attempt>(), limit_left = @search.limit_left
  attempts.push_back(Attempt { first: 0 })
  while attempts.pop_front() is some(attempt) {
    var trial = Planner { ..self, cutbacks: Cutbacks {} }
    trial.search.limit_left = limit_left
    if trial.place_one_of(turns, attempt) is some(n) {
      taken = trial.victims[@victims.size..].map(victim => victim.grant)
      proposed = trial.finish(view, brief)
      if all_reach(view, proposed.victims, brief.may_keep_out) {
        return Plan { ..proposed, cutbacks: @cutbacks }
      }

      // Every claim has its first choice of grants before any has its second, which has to have
      // fewer of some kind.
      if attempt.caps.is_empty() { attempts.push_front(Attempt { first: n + 1 }) }
      var counts = Map<Kind, Int>()
      for grant in taken { counts.increment(kind_of(@grants[grant])) }
      for kind, count in counts {
        caps = attempt.caps.filter(cap => cap.0 != kind) + [(copy kind, count - 1)]
        other = Attempt { first: n, caps: caps.sorted() }
        if seen.add(other) { attempts.push_back(other) }
      }
    }

    limit_left = try Size.of(trial.search.limit_left - cost_of_pass(view))
  }

  none
}

// Returns the position of the claim that room was found for. Those ahead of it stay blocked.
fn Planner.place_one_of(edit self, turns: [Turn], attempt: Attempt) -> Size? {
  proved require every turn in turns { @is_claim(turn) }
  claim if (old self).takes_only_for_claims() { @takes_only_for_claims() }

  for ((tenant, demand), cap) in attempt.caps { @search.allow_at_most(cap, tenant, demand) }
  @blocked_below = List.filled(@tree.nodes.size, 0)
  for n, turn in turns {
    if n < attempt.first {
      @block(turn)
    } else if @place(turn) {
      @blocked.retain(at => at != turn.at)
      return n
    } else if not attempt.caps.is_empty() {
      break
    }
  }

  none
}

fn kind_of(work: Work) -> Kind { (work.lineage.last(), work.demand) }
