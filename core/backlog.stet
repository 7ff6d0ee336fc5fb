// The work that's waiting under each node, and which nodes have claims.
//
// Work is a *claim* of a tenant or a group if it would leave that node within its minimum. While
// any members of a group have claims, at any depth, the group is *contested*, and only those
// members get turns. A node that isn't contested then offers just the work that's within its own
// minimum. With no claims at all, that node is the root, whose minimum is the capacity.
//
// Granting only adds to usage, so a Backlog never looks back for work that has become a claim.
part proofs/backlog

import ./claims { is_claim_below, is_within, may_pass }
import ./minimums { fits_under }
import ./tree { Tree, root }
import ./usage { Usage, Work }

pub type Backlog {
  pub readonly tree: read Tree,
  pub readonly works: [Work],
  pub readonly is_served: List<Bool>,
  // For each node, the positions in `works` of what's at or below it, oldest first.
  pub readonly items: List<List<Size>>,
  // For each node, where its first claim is in its items, or their size if it has none.
  first_claim: List<Size>,
  claiming_members: List<Size>,
  // The members that are counted there.
  claimants: ProofOnly<List<SpecSet<Size>>>,
  // The usage that the claims were last worked out for.
  pub readonly held: ProofOnly<Usage>,
  // The work that room is reserved for.
  pub readonly reserved: Size? = none,
}
  claim @is_served.size == @works.size and every work in @works { work.is_in(@tree) }
  claim are_items_of(@items, @tree, @works)
  claim if @reserved is some(at) { at < @works.size }
  claim @first_claim.size == @items.size
    and @claiming_members.size == @items.size
    and @claimants.size == @items.size

// Each node has just the work that's at or below it, oldest first.
spec fn are_items_of(items: [List<Size>], tree: Tree, works: [Work]) -> Bool {
  items.size == tree.nodes.size
    and (every node, list in items {
      every at in list { at < works.size and works[at].is_under(node) }
    })
    and (every at, work in works {
      every node in work.lineage.nodes { node < items.size and items[node].has(at) }
    })
    and every list in items {
      every j, later in list {
        every i in 0..j { works[list[i]].serial <= works[later].serial }
      }
    }
}

// Whether any of the work that's left is a claim from inside this group.
pub spec fn Backlog.has_claim_below(self, group: Int) -> Bool {
  any at, work in @works {
    not @is_served[at] and is_claim_below(work, group, @held, @tree)
  }
}

// The work is waiting, and in each of its groups where anyone has a claim, it's a claim too.
pub spec fn Backlog.is_let_in(self, at: Int) -> Bool {
  0 <= at < @works.size and not @is_served[at] and every group in @works[at].lineage.nodes {
    is_claim_below(@works[at], group, @held, @tree) or not @has_claim_below(group)
  }
}

pub spec fn Backlog.is_kept_out(self, at: Int) -> Bool {
  @reserved is some(reserved)
    and reserved != at
    and @works.get(at) is some(work)
    and not may_pass(work, @works[reserved], @held, @tree)
}

pub spec fn Backlog.is_eligible(self, at: Int) -> Bool {
  @is_let_in(at) and is_within(@works[at], root, @held, @tree) and not @is_kept_out(at)
}

// The cursors and the counts are right. That stays so as long as usage only grows by what's served.
pub spec fn Backlog.is_current(self) -> Bool {
  opaque
  usage.covers(@held, @tree)
    and @is_tallied()
    and every node in 0..@items.size { @is_settled(node) }
}

pub fn Backlog.new(tree: Tree, works: [Work], held: Usage) -> Backlog {
  proved require every work in works { work.is_in(tree) }
  claim identical(result.tree, tree) and identical(result.works, works) and result.held == held
  claim result.reserved is none and every is_served in result.is_served { not is_served }
  claim if usage.covers(held, tree) { result.is_current() }

  var backlog = Backlog {
    tree,
    works,
    is_served: List.filled(works.size, false),
    items: items_by_node(tree, works),
    first_claim: List.filled(tree.nodes.size, Size(0)),
    claiming_members: List.filled(tree.nodes.size, Size(0)),
    claimants: proof_only(tree.nodes.map(_ => SpecSet<Size>())),
    held: proof_only(held),
  }

  for node in reverse 0..tree.nodes.size {
    invariant backlog.is_tallied()
    invariant every done in node..tree.nodes.size { backlog.is_settled(done) }
    invariant every left in 0..node { backlog.first_claim[left] == 0 }
    invariant every members in backlog.claimants {
      every member in members.keys() { member >= node }
    }

    parent = tree.nodes[node].parent else continue
    backlog.find_claim(node, held)
    if backlog.is_claiming(node) {
      backlog.claiming_members[parent] += 1
      backlog.claimants = proof_only(
        backlog.claimants.with_item_at(parent, backlog.claimants[parent].with_key(Size(node)))
      )
    }
  }

  backlog
}

fn items_by_node(tree: Tree, works: [Work]) -> List<List<Size>> {
  proved require every work in works { work.is_in(tree) }
  claim are_items_of(result, tree, works)

  var items = List.filled(tree.nodes.size, List<Size>())
  var by_age = List<Size>.filled_by(works.size, at => Size(at))
  by_age.sort_by_int(at => works[at].serial)
  for done, at in by_age {
    invariant every node, list in items {
      list == by_age[..done].filter(each => works[each].is_under(node))
    }

    spec before = items
    for step, node in works[at].lineage.nodes {
      invariant every each, list in before {
        items[each]
          == if works[at].lineage.nodes[..step].has(Size(each)) { list + [at] } else { list }
      }

      items[node].push(at)
    }
  }

  items
}

pub fn Backlog.is_contested(self, group: Size) -> Bool { @claiming_members[group] > 0 }

// Whether this member of the group has work, and no sibling's claim shuts it out.
pub fn Backlog.has_turn(self, member: Size, group: Size) -> Bool {
  require member < @items.size and group < @items.size

  if @is_contested(group) { @is_claiming(member) } else { not @items[member].is_empty() }
}

// Returns the deepest node that this work is a claim of, or the root if nobody has any claims.
// Returns none if the work is shut out.
pub fn Backlog.guarantor(self, at: Size, held: Usage) -> Size? {
  claim if result is some(node) { @works[at].is_under(node) }
  claim if @is_current() and @held == held and not @is_served[at] {
    (result is not none) == @is_let_in(at) and (result == root) != @has_claim_below(root)
  }

  proof if @is_current() { contested_means_claimed(self) }
  node = @works[at].lineage.nodes.first_where(node => not @is_contested(node))
    else panic("a tenant that has work has no members")

  proof if @is_current() { uncontested_below(self, at, node) }
  prove if @tree.parent_of(node) is some(parent) {
    @works[at].is_under(parent)
      and @is_contested(parent)
      and every each in @works[at].lineage.nodes { each <= parent or each >= node }
  }

  if node == root or @is_claim(at, node, held) { node } else { none }
}

pub fn Backlog.reserve(edit self, at: Size?) {
  require if at is some(position) { position < @works.size }
  claim if (old self).is_current() { @is_current() }

  @reserved = at
}

// Whether this work would take some of the room that's reserved for other work.
pub fn Backlog.takes_reserved_room(self, at: Size, held: Usage) -> Bool {
  proved require at < @works.size
  claim if @held == held
      and usage.covers(held, @tree)
      and not is_claim_below(@works[at], root, held, @tree) {
    result == @is_kept_out(at)
  }

  reserved = @reserved else return false
  at != reserved and any r, amount in @works[at].demand {
    amount > 0 and amount > @tree.capacity()[r] - held[root][r] - @works[reserved].demand[r]
  }
}

// This is `before` once the work at `at` is served. The only groups that have stopped being
// contested are that work's, from `reopened` down, and none has started.
pub spec fn Backlog.follows(self, before: Backlog, at: Size, reopened: Size?) -> Bool {
  work = before.works.get(at) else return false
  identical(@tree, before.tree)
    and identical(@works, before.works)
    and @items == before.items
    and @reserved == before.reserved
    and @is_served == before.is_served.with_item_at(at, true)
    and (if reopened is some(top) { work.is_under(top) and not @is_contested(top) })
    and every group in 0..@items.size {
      @is_contested(group) == before.is_contested(group)
        or (reopened is some(top)
          and top <= group
          and work.is_under(group)
          and not @is_contested(group))
    }
}

// Records that work which wasn't shut out has been taken. `held` has to include it. Returns the
// highest group whose last claim has gone with that.
pub fn Backlog.serve(edit self, at: Size, held: Usage) -> Size? {
  spec work = (old @works)[at]
  spec is_fair =
    (old self).is_current() and (old self).is_let_in(at) and usage.is_charged(old @held, held, work)
  require at < @works.size
  claim @follows(old self, at, result) and @held == held
  claim if is_fair { @is_current() }

  proof if is_fair { let_in_is_counted(self, at) }
  @is_served[at] = true
  @held = proof_only(held)
  var reopened: Size? = none
  proof if is_fair { charging_makes_no_claims(old self, self, at) }
  for left, node in reverse @works[at].lineage.nodes {
    invariant if is_fair { @is_tallied() }
    invariant if is_fair {
      every each in 0..@items.size {
        if work.lineage.nodes[..left].has(Size(each)) {
          @is_unchecked(each)
        } else {
          @is_settled(each)
        }
      }
    }

    invariant if reopened is some(top) {
      work.is_under(top)
          and not @is_contested(top)
          and left > 0
          and top >= work.lineage.nodes[left - 1]
        or left == 0 and work.is_under(top) and not @is_contested(top)
    }

    invariant every group in 0..@items.size {
      @is_contested(group) == (old self).is_contested(group)
        or (reopened is some(top)
          and top <= group
          and work.is_under(group)
          and not @is_contested(group))
    }

    parent = @tree.nodes[node].parent else continue
    @find_claim(node, held)
    if @is_contested(parent) and not @is_claiming(node) {
      @claiming_members[parent] -= 1
      @claimants = proof_only(@claimants.with_item_at(parent, @claimants[parent].without(node)))
      if not @is_contested(parent) { reopened = parent }
    }
  }

  reopened
}

// Takes on another usage without looking for new claims, so it may no longer be current.
pub fn Backlog.forget_usage(edit self, held: Usage) { @held = proof_only(held) }

fn Backlog.is_claiming(self, node: Size) -> Bool {
  @is_contested(node) or @first_claim[node] < @items[node].size
}

fn Backlog.find_claim(edit self, node: Size, held: Usage) {
  proved require @held == held and node < @items.size
  claim @first_claim[node] >= (old @first_claim)[node]
  claim every other in 0..@items.size {
    other == node or @first_claim[other] == (old @first_claim)[other]
  }

  claim if (old self).skips_no_claim(node) { @skips_no_claim(node) and @stops_at_claim(node) }

  while @items[node].get(@first_claim[node]) is some(at) {
    if not @is_served[at] and @is_claim(at, node, held) { return }
    @first_claim[node] += 1
  }
}

fn Backlog.is_claim(self, at: Size, node: Size, held: Usage) -> Bool {
  claim result == is_within(@works[at], node, held, @tree)

  fits_under(@works[at].demand, node, held, @tree)
}
