// A map of this folder, and the types that its modules share.
//
// `schedule` decides which grants are to go when a notice comes due, and again after its grants.
// Each of these layers calls the next:
//
// 1. `Scheduler.decide`, in steps.stet, writes a Brief, and takes a View of the tenants and work.
// 2. `Memory.decide` gets a plan from the layer below. `Setbacks.with_firm_notices` then amends its
//    victims, so that notices which are firm stand even if the plan doesn't need them.
// 3. `revision.confirm` or `revision.revise` chooses between the last plan and a fresh one. To see
//    whether the last one still works, they go straight to `planner.propose`.
// 4. `transfers.workable_plan` makes a fresh plan. It asks for proposals, with ever deeper
//    Cutbacks, until each transfer would reach its claim.
// 5. `planner.propose` goes through the claims once. If cutbacks leave it no transfer at all,
//    one_transfer.stet tries the blocked claims one at a time. needless.stet then leaves out the
//    victims that the others make needless.
// 6. `Search.make_room` finds the grants for one claim, with the help of givers.stet.
//
// At a deadline, `settlement.settle` picks which of the victims really go. It and layers 3 to 5 ask
// rehearsal.stet whether transfers would reach their claims. history.stet tells the Brief which
// tenants would be going round in a circle.
import ../amounts { Amount, amount_of }
import ../claims { is_claim_below }
import ../minimums { groups_claimed_in }
import ../tree { Tree, root }
import ../usage { Usage, Work }
import ./cutbacks { Cutbacks }
import ./view { View }

// The grants to take back, and the claims that this would and wouldn't make room for.
pub data Plan<Id: Key + Copy + Owned> {
  victims: List<Victim<Id>> = [],
  // The grants that were chosen, with those that turned out to be needless. If they're tried first
  // and nothing has changed, the same plan is made again.
  choices: List<Id> = [],
  // The claims that no room could be made for.
  blocked: List<Id> = [],
  // The claims that there's room for, as positions in what was waiting.
  placed: List<Size> = [],
  // For each resource, whether they need more than is free.
  is_short: List<Bool> = [],
  // What it was made within, and `Brief.may_keep_out` at the time.
  cutbacks: Cutbacks = Cutbacks {},
  may_keep_out: Bool = false,
  // How many times it was made, with ever deeper cutbacks.
  passes: Size = 1,
}

pub fn Plan.serves_more_than(self, other: Plan<Id>) -> Bool { @placed.size > other.placed.size }

pub fn Plan.is_cut_back(self) -> Bool { @cutbacks.are_any() }

// How many grants had been chosen before the victim at this position.
pub fn Plan.when_chosen(self, at: Int) -> Int {
  @choices.find(@victims[at].grant) else panic("each victim was chosen")
}

// A grant that's to be taken for `request`, which is a claim from inside `group`.
pub data Victim<Id: Key + Copy + Owned> {
  grant: Id,
  request: Id,
  group: Size,
  // The one resource that it's taken for, or none if it leaves minimums whole in all that it uses.
  resource: Size?,
  // Whether it's there only because its notice is firm, and the plan has no need for it.
  is_extra: Bool = false,
}

// A *transfer* is a victim that was chosen without regard to some group's minimum. Only a claim
// from inside that group may take it.
pub fn Victim.is_transfer(self) -> Bool { @group != root }

// Its group, whose minimum doesn't shield it, really has that claim waiting inside it, and the
// claim asks for the resource that it's taken for.
pub spec fn Victim.is_for_a_claim(self, waiting: Map<Id, Work>, held: Usage, tree: Tree) -> Bool {
  waiting.get(@request) is some(work)
    and is_claim_below(work, @group, held, tree)
    and asks_for(work.demand, @resource)
}

pub spec fn are_for_claims<Id: Key + Copy + Owned>(victims: [Victim<Id>], view: View<Id>) -> Bool {
  every victim in victims {
    victim.is_for_a_claim(view.waiting, view.ledger.held, view.tree)
  }
}

// Tests that for a victim from an earlier plan.
pub fn Victim.has_its_claim(self, view: View<Id>) -> Bool {
  claim if result { @is_for_a_claim(view.waiting, view.ledger.held, view.tree) }

  work = view.waiting.get(@request) else return false
  groups_claimed_in(work, view.ledger.held, view.tree).has(@group)
    and if @resource is some(r) { work.demand[r] > 0 } else { true }
}

pub spec fn Victim.has_terms_of(self, other: Victim<Id>) -> Bool {
  @request == other.request and @group == other.group and @resource == other.resource
}

pub spec fn asks_for(demand: [Amount], resource: Size?) -> Bool {
  if resource is some(r) { amount_of(demand, r) > 0 } else { true }
}

// What a plan goes by, apart from the tenants and their work.
pub data Brief<Id: Key + Copy + Owned> {
  // The grants to try first.
  earlier: List<Id>,
  now: Moment,
  // Whether any of them has had its full notice.
  is_due: Bool,
  notice: Duration,
  search_limit: Size,
  // The tenants that may not take a grant for one resource, since they'd be going round in a
  // circle.
  repeaters: Set<Size>,
  // Whether a reservation stands or could begin.
  may_keep_out: Bool,
}

// What it counts for against `search_limit` to make and rehearse a plan once more.
pub fn cost_of_pass<Id: Key + Copy + Owned>(view: View<Id>) -> Int {
  view.tree.nodes.size + view.ledger.grants.size + view.waiting.size
}
