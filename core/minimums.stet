// Whether work is within a minimum, and so is a claim. This is the code's test, which is proved
// against the definitions in claims.stet.
import ./amounts { Amount }
import ./claims { is_claim_below }
import ./tree { Tree }
import ./usage { Usage, Work, held_by }

// Whether the demand would leave this node within its minimum, in every resource that it asks for.
// The root's minimum is the capacity, so there it's whether the demand fits in what's free.
pub fn fits_under(demand: [Amount], node: Size, held: Usage, tree: Tree) -> Bool {
  claim result == every r, amount in demand {
    amount == 0 or held_by(held, node, r) + amount <= tree.minimum_of(node, r)
  }

  amounts.shortage(demand, held[node], tree.nodes[node].minimum) is none
}

// The groups that this work is a claim from inside.
pub fn groups_claimed_in(work: Work, held: Usage, tree: Tree) -> [Size] {
  claim every group in result { is_claim_below(work, group, held, tree) }

  nodes = work.lineage.nodes
  deepest = nodes.find_last_where(node => fits_under(work.demand, node, held, tree))
  nodes[..deepest else 0]
}

pub fn is_claim(work: Work, held: Usage, tree: Tree) -> Bool {
  not groups_claimed_in(work, held, tree).is_empty()
}
