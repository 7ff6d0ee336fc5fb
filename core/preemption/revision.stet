// Decides whether the last plan stands, or a new one takes its place.
//
// A plan that had to be cut back depends on which grants were under notice when it was made. So if
// it were just made afresh, it could cancel the very notices that it had called for, and call for
// them again in the next call. Such a plan gives way only if it no longer works, or to one that
// makes room for more claims.
import ./plan { Brief, Plan, are_for_claims, cost_of_pass }
import ./planner
import ./rehearsal { all_reach }
import ./transfers
import ./view { View }

// The plan to go by, if nothing but the time has changed since `last` was made.
pub fn confirm<Id: Key + Copy + Owned>(
  view: View<Id>,
  brief: Brief<Id>,
  last: Plan<Id>,
) -> Plan<Id> {
  claim are_for_claims(result.victims, view)

  // If a claim was blocked because `search_limit` ran out, the search may get further now that its
  // choices come first.
  may_have_run_out = not last.blocked.is_empty() and not last.is_cut_back()
  if (brief.is_due or may_have_run_out) and follow(view, brief, last) is some(again) {
    if again.serves_more_than(last) { return again }

    // Grants that are overdue together may make each other needless.
    is_as_good = not last.serves_more_than(again)
    if brief.is_due and is_as_good and gives_no_notice(again, brief) { return again }
  }

  if not last.victims.all(victim => victim.has_its_claim(view)) {
    panic("nothing has changed since the last plan")
  }

  last
}

// The plan to go by, if something has changed.
pub fn revise<Id: Key + Copy + Owned>(
  view: View<Id>,
  brief: Brief<Id>,
  last: Plan<Id>,
) -> Plan<Id> {
  claim are_for_claims(result.victims, view)

  standing = standing_plan(view, brief, last)
    else return with_second_look(view, brief, transfers.workable_plan(view, brief))

  // The same choices still work. Only lifting a cutback could serve more claims, and once a notice
  // is due it's too late for that.
  may_be_bettered = standing.is_cut_back() and not brief.is_due
  if standing.choices == last.choices and not may_be_bettered { return standing }

  // Where a cutback is involved, notices move only if that serves more claims.
  fresh = transfers.workable_plan(view, brief)
  has_cutback = standing.is_cut_back() or fresh.is_cut_back()
  if has_cutback and not fresh.serves_more_than(standing) { return standing }
  with_second_look(view, brief, fresh)
}

// Returns the last plan, brought up to date, if it still works with the notices that are running.
// That's only worth asking if a fresh plan might come out differently and cancel them.
fn standing_plan<Id: Key + Copy + Owned>(
  view: View<Id>,
  brief: Brief<Id>,
  last: Plan<Id>,
) -> Plan<Id>? {
  claim if result is some(again) { are_for_claims(again.victims, view) }

  // A fresh plan knows nothing of its cutbacks, or of the needless grants that it left out.
  is_hard_to_repeat = last.is_cut_back() or last.choices.size > last.victims.size
  if brief.earlier.is_empty() or not is_hard_to_repeat { return none }
  again = try follow(view, brief, last)
  if gives_no_notice(again, brief) { again } else { none }
}

// If a fresh plan was cut back, the notices that it would cancel may be what led it astray. So it's
// made again without them, if `search_limit` would pay for that.
fn with_second_look<Id: Key + Copy + Owned>(
  view: View<Id>,
  brief: Brief<Id>,
  take fresh: Plan<Id>,
) -> Plan<Id> {
  proved require are_for_claims(fresh.victims, view)
  claim are_for_claims(result.victims, view)

  is_affordable = fresh.passes * cost_of_pass(view) <= brief.search_limit
  if not fresh.is_cut_back() or not is_affordable { return fresh }
  kept = fresh.victims.map(victim => victim.grant)
  cancels_no_notice = Set.of(kept).has_all(Set.of(brief.earlier))
  if cancels_no_notice { return fresh }
  second = transfers.workable_plan(view, Brief { ..brief, earlier: kept })
  if second.serves_more_than(fresh) { second } else { fresh }
}

// Plans with the last plan's cutbacks, and tries its choices first. Returns none if a transfer
// wouldn't reach its claim.
fn follow<Id: Key + Copy + Owned>(view: View<Id>, brief: Brief<Id>, last: Plan<Id>) -> Plan<Id>? {
  claim if result is some(again) { are_for_claims(again.victims, view) }

  again = planner.propose(view, Brief { ..brief, earlier: last.choices }, last.cutbacks)
  if all_reach(view, again.victims, brief.may_keep_out) { again } else { none }
}

fn gives_no_notice<Id: Key + Copy + Owned>(plan: Plan<Id>, brief: Brief<Id>) -> Bool {
  is_earlier = Set.of(brief.earlier)
  plan.victims.all(victim => is_earlier.has(victim.grant))
}
