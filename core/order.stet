// Whose turn comes first. Only proofs use these definitions, and they call none of the code.
import ./ranking { Member, goes_before }
import ./share { Share, shares_are_ordered }
import ./tree { Tree, root }
import ./usage { Usage, Work, held_by }

// Node a's weighted dominant share is no larger than node b's: each fraction that a holds, over its
// weight, is matched by some fraction that b holds, over b's.
pub spec fn has_no_larger_share(a: Int, b: Int, held: Usage, tree: Tree) -> Bool {
  every q, whole_q in tree.nodes[root].minimum {
    whole_q == 0 or any r, whole_r in tree.nodes[root].minimum {
      whole_r > 0
        and held_by(held, a, q) * (whole_r * tree.weight_of(b))
          <= held_by(held, b, r) * (whole_q * tree.weight_of(a))
    }
  }
}

// The smaller share goes first, and in a tie, the tenant that was added first.
pub spec fn ranks_before(a: Int, b: Int, held: Usage, tree: Tree) -> Bool {
  opaque
  if a < b {
    has_no_larger_share(a, b, held, tree)
  } else {
    not has_no_larger_share(b, a, held, tree)
  }
}

// Where the two lineages part, this work's side ranks first. If they never do, it's no younger.
pub spec fn goes_first(work: Work, other: Work, held: Usage, tree: Tree) -> Bool {
  (work.lineage.last() != other.lineage.last() or work.serial <= other.serial)
    and every a in work.lineage.nodes {
      every b in other.lineage.nodes {
        if a != b and tree.parent_of(a) == tree.parent_of(b) { ranks_before(a, b, held, tree) }
      }
    }
}

// The member's share is its weighted dominant share of this usage.
pub spec fn is_up_to_date(member: Member, held: Usage, tree: Tree) -> Bool {
  opaque
  share = member.share
  share.weight == tree.weight_of(member.node)
    and (every r, whole in tree.nodes[root].minimum {
      whole == 0 or held_by(held, member.node, r) * share.capacity <= share.held * whole
    })
    and (share.held == 0 or any r, whole in tree.nodes[root].minimum {
      share.held == held_by(held, member.node, r) and share.capacity == whole
    })
}

pub proof fn shares_decide(a: Member, b: Member, held: Usage, tree: Tree) {
  require is_up_to_date(a, held, tree) and is_up_to_date(b, held, tree) and a.node != b.node
  claim goes_before(a, b) == ranks_before(a.node, b.node, held, tree)

  smaller_share_is_smaller(a, b, held, tree)
  larger_share_is_larger(a, b, held, tree)
}

// No fraction that a member holds is above its share.
proof fn share_is_largest(member: Member, r: Size, held: Usage, tree: Tree) {
  require is_up_to_date(member, held, tree)
    and r < tree.resource_count
    and tree.minimum_of(root, r) > 0
  claim not member.share.is_below(fraction(member.node, r, held, tree))
}

spec fn fraction(node: Size, r: Size, held: Usage, tree: Tree) -> Share {
  require tree.minimum_of(root, r) > 0

  Share {
    held: held_by(held, node, r),
    capacity: tree.minimum_of(root, r),
    weight: tree.weight_of(node),
  }
}

proof fn smaller_share_is_smaller(a: Member, b: Member, held: Usage, tree: Tree) {
  require is_up_to_date(a, held, tree) and is_up_to_date(b, held, tree)
  claim if not b.share.is_below(a.share) { has_no_larger_share(a.node, b.node, held, tree) }

  prove every q, whole in tree.nodes[root].minimum {
    if whole > 0 and not b.share.is_below(a.share) {
      not b.share.is_below(fraction(a.node, q, held, tree))
    }
  } by {
    share_is_largest(a, q, held, tree)
    shares_are_ordered(b.share, a.share, fraction(a.node, q, held, tree))
  }
}

proof fn larger_share_is_larger(a: Member, b: Member, held: Usage, tree: Tree) {
  require is_up_to_date(a, held, tree) and is_up_to_date(b, held, tree)
  claim if b.share.is_below(a.share) { not has_no_larger_share(a.node, b.node, held, tree) }

  unfold is_up_to_date(a, held, tree)

  // None of b's fractions is above its share, so they're all below a's.
  prove every r, whole in tree.nodes[root].minimum {
    if whole > 0 and b.share.is_below(a.share) { fraction(b.node, r, held, tree).is_below(a.share) }
  } by {
    // Being below is transitive.
    shares_are_ordered(b.share, fraction(b.node, r, held, tree), a.share)
  }
}

pub proof fn others_keep_their_shares(
  member: Member,
  before: Usage,
  after: Usage,
  work: Work,
  tree: Tree,
) {
  require is_up_to_date(member, before, tree)
  require usage.is_charged(before, after, work) and not work.is_under(member.node)
  claim is_up_to_date(member, after, tree)
}
