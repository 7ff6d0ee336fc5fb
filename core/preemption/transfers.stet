// Cuts a plan back until each of its transfers would reach the claim that it's for.
import ./cutbacks { Cutback, Cutbacks }
import ./plan { Brief, Plan, are_for_claims }
import ./planner
import ./rehearsal { first_taken_for, rehearse }
import ./view { View }

// Returns a plan whose transfers would all reach their claims, if its victims went together.
pub fn workable_plan<Id: Key + Copy + Owned>(view: View<Id>, brief: Brief<Id>) -> Plan<Id> {
  claim are_for_claims(result.victims, view)

  var cutbacks = Cutbacks {}, passes: Size = 0
  loop {
    passes += 1
    proposed = planner.propose(view, brief, cutbacks)
    victims = proposed.victims
    missed = rehearse(view, victims, brief.may_keep_out).missed
      else return Plan { ..proposed, passes }
    first = first_taken_for(missed, victims)

    // A grant that's taken for one resource may give its holder a claim that gets the room first.
    // So this first tries without later claims' grants of that kind, and puts them back if that's
    // no help.
    if victims[first..].find_where(each => each.request != missed and each.resource is not none)
        is some(n) {
      cutbacks.by_resource.cut_to(proposed.when_chosen(first + n))
    } else {
      cutbacks.by_resource = Cutback {}
      edit kind = if victims[first].resource is none {
        cutbacks.transfers
      } else {
        cutbacks.transfers_by_resource
      }

      kind.cut_to(proposed.when_chosen(first))
    }
  }
}
