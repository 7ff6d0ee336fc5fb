// Keeps stopped work that's submitted again from stopping other work for ever.
//
// Preemption that leaves minimums whole only brings tenants closer to theirs. But a grant that's
// taken for one resource can leave its holder with a claim to another, and so round in a circle.
// There are only so many ways for things to stand, so it's enough to refuse the same step twice.
import ./amounts { Amount }
import ./usage { Usage, Work }

data Holding { tenant: Size, amounts: List<Amount> }

// How two tenants stood when a grant of one was revoked for the other, for one resource.
data Taking { claimant: Holding, loser: Holding }

// The takings are listed under the claimant's top-level group.
pub type History { takings: Map<Size, Set<Taking>> = Map() }

pub fn History.empty() -> History { History {} }

pub fn History.record(edit self, request: Work, grant: Work, held: Usage) {
  taking = Taking { claimant: holding_of(request, held), loser: holding_of(grant, held) }
  @takings.get_or_insert(top_group_of(request), Set()).add(taking)
}

// This work has been given up. If its group comes back to where it was, that's no longer a circle.
pub fn History.forget(edit self, work: Work) { @takings.swap_remove(top_group_of(work)) }

// Returns the tenants that stand as they did at one of their takings, as does the tenant that lost.
pub fn History.repeaters(self, held: Usage) -> Set<Size> {
  var tenants = Set<Size>()
  for _, takings in @takings {
    for taking in takings {
      if taking.claimant.stands(held) and taking.loser.stands(held) {
        tenants.add(taking.claimant.tenant)
      }
    }
  }

  tenants
}

fn Holding.stands(self, held: Usage) -> Bool { held[@tenant] == @amounts }

fn holding_of(work: Work, held: Usage) -> Holding {
  Holding { tenant: work.lineage.last(), amounts: held[work.lineage.last()] }
}

fn top_group_of(work: Work) -> Size { work.lineage.nodes[1] }
