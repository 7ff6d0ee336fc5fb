// What makes work a claim. Only proofs use these definitions, and they call none of the code.
import ./amounts { amount_of }
import ./tree { Tree, leaves_end_lineages, lineages_nest, root }
import ./usage { Usage, Work, held_by }

// The work would leave this node within its minimum, in every resource that it asks for. For the
// root, that means that it fits.
pub spec fn is_within(work: Work, node: Int, held: Usage, tree: Tree) -> Bool {
  every r, amount in work.demand {
    amount == 0 or held_by(held, node, r) + amount <= tree.minimum_of(node, r)
  }
}

// The work is from inside the group, and within the minimum of a tenant or a smaller group there.
pub spec fn is_claim_below(work: Work, group: Int, held: Usage, tree: Tree) -> Bool {
  work.is_under(group)
    and any node in work.lineage.nodes { node > group and is_within(work, node, held, tree) }
}

// The work is a claim, or in each resource that it asks for, it would leave all of the reserved
// work's demand free.
pub spec fn may_pass(work: Work, reserved: Work, held: Usage, tree: Tree) -> Bool {
  is_claim_below(work, root, held, tree) or every r, amount in work.demand {
    amount == 0
      or held_by(held, root, r) + amount + amount_of(reserved.demand, r) <= tree.minimum_of(root, r)
  }
}

pub spec fn has_claim_below(waiting: [Work], group: Int, held: Usage, tree: Tree) -> Bool {
  any work in waiting { is_claim_below(work, group, held, tree) }
}

// A claim from inside a group is from inside each group above it.
pub proof fn claims_reach_upward(work: Work, group: Size, held: Usage, tree: Tree) {
  require work.is_in(tree) and is_claim_below(work, group, held, tree)
  claim is_claim_below(work, root, held, tree)
  claim every above: Int {
    if tree.is_at_or_above(above, group) { is_claim_below(work, above, held, tree) }
  }

  lineages_nest(tree, work.lineage.last(), group)
}

pub proof fn only_groups_have_claims_below(waiting: [Work], held: Usage, tree: Tree) {
  require every work in waiting { work.is_in(tree) }
  claim every at, node in tree.nodes {
    if node.children.is_empty() { not has_claim_below(waiting, at, held, tree) }
  }

  prove every at, node in tree.nodes {
    every work in waiting {
      if node.children.is_empty() { not is_claim_below(work, at, held, tree) }
    }
  } by {
    if work.is_under(at) { leaves_end_lineages(tree, work.lineage.last(), at) }
  }
}
