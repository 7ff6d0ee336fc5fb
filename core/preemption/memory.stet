// All that a scheduler remembers about preemption from one call to the next.
//
// Several lists here name grants that are to go. Only `victims` says which ones really are, and
// only the ledger says when. `withheld` is a part of `victims`. `last_plan.victims` and
// `setbacks.firm` are what `victims` was worked out from, and are kept for the next decision, since
// they say which claim each grant is for, and on what terms.
import ../ledger { Grant }
import ../usage { Work }
import ./history { History }
import ./plan { Brief, Plan, Victim, are_for_claims }
import ./revision
import ./setbacks { Setbacks }
import ./view { View }

pub type Memory<Id: Key + Copy + Owned> {
  // The grants that the last call left to be taken, in order. Every grant under notice is among
  // them. One that's released stays listed until the next call.
  pub readonly victims: List<Id> = [],
  // The victims that aren't under notice, because they're waiting for a longer one to run out.
  pub readonly withheld: Set<Id> = Set(),
  last_plan: Plan<Id> = Plan {},
  // Whether the tenants and their work are just as they were when that was made.
  pub readonly is_unchanged: Bool = false,
  history: History<Id> = History.empty(),
  setbacks: Setbacks<Id> = Setbacks.empty(),
}

// Something that has happened to the tenants or their work.
pub type Change<Id: Key + Copy + Owned> =
  | tenant_added
  | weight_set
  | minimum_set
  | capacity_set
  | submitted
  | withdrawn(read Id, read Work)
  | released(read Id, read Grant)
  // The call that's under way has had an event, such as a grant or a revocation.
  | event

// A plan, and the victims to go by. They're the plan's own, as amended for firm notices.
pub data Decision<Id: Key + Copy + Owned> { plan: Plan<Id>, victims: List<Victim<Id>> }

pub fn Memory.empty() -> Memory<Id> { Memory {} }

// Forgets what the change has put out of date.
pub fn Memory.note(edit self, change: Change<Id>) {
  claim not @is_unchanged and @victims == old @victims

  @is_unchanged = false
  match change {
    :tenant_added | :weight_set | :submitted | :event => {}
    :minimum_set | :capacity_set => @history = History.empty()
    :withdrawn(request, work) => {
      @history.forget(work)
      @setbacks.note_exit(request)
    }
    :released(request, grant) => {
      // A release under notice counts as a taking, and the next call judges all the releases
      // together. With no victims there's no notice, so there's no need to keep the grant for that.
      if @victims.is_empty() {
        @history.forget(grant.work)
      } else {
        @history.add_release(request, grant)
      }

      @setbacks.note_exit(request)
      @withheld.swap_remove(request)
    }
  }
}

pub fn Memory.begin_call(edit self, view: View<Id>) {
  @history.review_releases(@last_plan.victims, @setbacks.firm, view.waiting, view.ledger.held)
}

// Which call this is.
pub fn Memory.round(self) -> Size { @setbacks.round }

// The tenants that would be going round in a circle, if they took a grant for one resource.
pub fn Memory.repeaters(self, view: View<Id>) -> Set<Size> { @history.repeaters(view.ledger.held) }

pub fn Memory.decide(self, view: View<Id>, brief: Brief<Id>) -> Decision<Id> {
  claim are_for_claims(result.victims, view)

  plan = if @is_unchanged and brief.may_keep_out == @last_plan.may_keep_out {
    revision.confirm(view, brief, @last_plan)
  } else {
    revision.revise(view, brief, @last_plan)
  }

  victims = @setbacks.with_firm_notices(plan, brief, view)
  Decision { plan, victims }
}

// These victims are about to be revoked.
pub fn Memory.note_takings(edit self, victims: [Victim<Id>], view: View<Id>) {
  for victim in victims {
    if victim.resource is none { continue }
    @history.record(view.waiting[victim.request], view.work_of(victim.grant), view.ledger.held)
  }
}

pub fn Memory.set_victims(edit self, victims: [Id], take withheld: Set<Id>) {
  @victims = victims
  @withheld = withheld
}

// Takes in the decision that a call's notices now follow, and the grants that the call has spared.
// `submitted` is how many requests there have ever been.
pub fn Memory.end_call(
  edit self,
  take decision: Decision<Id>,
  spared: [Id],
  submitted: Size,
  view: View<Id>,
) {
  @setbacks.end_round(decision.victims, spared, submitted, view)
  @last_plan = take decision.plan
  @is_unchanged = true
}

// The claims that the last call found no room for.
pub fn Memory.blocked(self) -> [Id] { @last_plan.blocked }
