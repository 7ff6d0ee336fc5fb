// Decides whether the last plan stands, or a new one takes its place.
//
// A plan that had to be cut back depends on which grants were under notice when it was made. So if
// it were just made afresh, it could cancel the very notices that it had called for, and call for
// them again in the next call. Such a plan gives way only if it no longer works, or to one that
// makes room for more claims.
import ./plan { Brief, Plan, are_for_claims, cost_of_pass }
import ./planner
import ./rehearsal { all_reach }
import ./transfers
import ./view { View }

// The plan to go by, if nothing but the time has changed since `last` was made.
pub fn confirm<Id: Key + Copy + Owned>(
  view: View<Id>,
  brief: Brief<Id>,
  last: Plan<Id>,
) -> Plan<Id> {
  claim are_for_claims(result.victims, view)

  // Grants that are overdue together may make each other needless, and a search that ran out of
  // `search_limit` may do better now that its choices come first.
  may_do_better = not last.cutbacks.are_any() and not last.blocked.is_empty()
  if (brief.is_due or may_do_better) and follow(view, brief, last) is some(again) {
    if again.placed.size > last.placed.size { return again }
    if brief.is_due and again.placed.size == last.placed.size and gives_no_notice(again, brief) {
      return again
    }
  }

  if not last.victims.all(victim => victim.has_its_claim(view)) {
    panic("nothing has changed since the last plan")
  }

  last
}

// The plan to go by, if something has changed.
pub fn revise<Id: Key + Copy + Owned>(
  view: View<Id>,
  brief: Brief<Id>,
  last: Plan<Id>,
) -> Plan<Id> {
  claim are_for_claims(result.victims, view)

  // Without its cutbacks, or the grants that it left out, the last plan might not come out the
  // same.
  var standing: Plan<Id>? = none
  if not brief.earlier.is_empty()
      and (last.cutbacks.are_any() or last.choices.size > last.victims.size)
      and follow(view, brief, last) is some(again)
      and gives_no_notice(again, brief) {
    if again.choices == last.choices and (brief.is_due or not again.cutbacks.are_any()) {
      return again
    }

    standing = again
  }

  fresh = transfers.workable_plan(view, brief)
  if standing is some(again)
      and (again.cutbacks.are_any() or fresh.cutbacks.are_any())
      and again.placed.size >= fresh.placed.size {
    return again
  }

  // The notices that it would cancel may be what led it astray. So it's made again without them, if
  // `search_limit` would pay for that.
  cost = fresh.passes * cost_of_pass(view)
  if not fresh.cutbacks.are_any() or cost > brief.search_limit { return fresh }
  kept = fresh.victims.map(victim => victim.grant)
  if Set.of(kept).has_all(Set.of(brief.earlier)) { return fresh }
  second = transfers.workable_plan(view, Brief { ..brief, earlier: kept })
  if second.placed.size > fresh.placed.size { second } else { fresh }
}

// Plans with the last plan's cutbacks, and tries its choices first. Returns none if a transfer
// wouldn't reach its claim.
fn follow<Id: Key + Copy + Owned>(view: View<Id>, brief: Brief<Id>, last: Plan<Id>) -> Plan<Id>? {
  claim if result is some(again) { are_for_claims(again.victims, view) }

  again = planner.propose(view, Brief { ..brief, earlier: last.choices }, last.cutbacks)
  if all_reach(view, again.victims, brief.may_keep_out) { again } else { none }
}

fn gives_no_notice<Id: Key + Copy + Owned>(plan: Plan<Id>, brief: Brief<Id>) -> Bool {
  is_earlier = Set.of(brief.earlier)
  plan.victims.all(victim => is_earlier.has(victim.grant))
}
