// Keeps stopped work that's submitted again from stopping other work for ever.
//
// Preemption that leaves minimums whole only brings tenants closer to theirs. But a grant that's
// taken for one resource can leave its holder with a claim to another, and so round in a circle.
// There are only so many ways for things to stand, so it's enough to refuse the same step twice.
// A grant that's released under notice counts as taken, just like one that's revoked.
import ../amounts { Amount }
import ../ledger { Grant }
import ../usage { Usage, Work }
import ./plan { Victim }

data Holding { tenant: Size, amounts: List<Amount> }

// How two tenants stood when a grant of one was taken for the other, for one resource.
data Taking { claimant: Holding, loser: Holding }

pub type History<Id: Key + Copy + Owned> {
  // These are listed under the claimant's top-level group.
  takings: Map<Size, Set<Taking>> = Map(),
  // The grants that have been released since the last plan, if it had any victims.
  released: Map<Id, Grant> = Map(),
}

pub fn History.empty() -> History<Id> { History {} }

pub fn History.record(edit self, request: Work, grant: Work, held: Usage) {
  taking = Taking { claimant: holding_of(request, held), loser: holding_of(grant, held) }
  @takings.get_or_insert(top_group_of(request), Set()).add(taking)
}

pub fn History.add_release(edit self, id: Id, grant: Grant) { @released.put(id, grant) }

// Goes over the releases since these victims were chosen. A taking is recorded as things stood
// before all of them, since that's what a plan would see if it came round again.
pub fn History.review_releases(
  edit self,
  victims: [Victim<Id>],
  firm: [Victim<Id>],
  waiting: Map<Id, Work>,
  held: Usage,
) {
  if @released.is_empty() { return }
  released = replace(edit @released, Map())
  var before = copy held
  for _, grant in released { usage.add(edit before, grant.work) }
  for victim in victims + firm {
    if victim.resource is none { continue }
    grant = released.get(victim.grant) else continue
    if grant.notice is not none and waiting.get(victim.request) is some(request) {
      @record(request, grant.work, before)
    }
  }

  for _, grant in released {
    if grant.notice is none { @forget(grant.work) }
  }
}

// This work has been given up. If its group comes back to where it was, that's no longer a circle.
pub fn History.forget(edit self, work: Work) { @takings.swap_remove(top_group_of(work)) }

// Returns the tenants that stand as they did at one of their takings, as does the tenant that lost.
pub fn History.repeaters(self, held: Usage) -> Set<Size> {
  var tenants = Set<Size>()
  for _, takings in @takings {
    for taking in takings {
      if taking.claimant.stands(held) and taking.loser.stands(held) {
        tenants.add(taking.claimant.tenant)
      }
    }
  }

  tenants
}

fn Holding.stands(self, held: Usage) -> Bool { held[@tenant] == @amounts }

fn holding_of(work: Work, held: Usage) -> Holding {
  Holding { tenant: work.lineage.last(), amounts: held[work.lineage.last()] }
}

fn top_group_of(work: Work) -> Size { work.lineage.nodes[1] }
