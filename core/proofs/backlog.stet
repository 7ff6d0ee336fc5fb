// Why a Backlog's cursors and counts say who has claims.

part of backlog

spec fn Backlog.is_waiting_claim(self, at: Int, node: Int) -> Bool {
  0 <= at < @works.size and not @is_served[at] and is_within(@works[at], node, @held, @tree)
}

spec fn Backlog.skips_no_claim(self, node: Int) -> Bool {
  0 <= node < @items.size
    and every i, at in @items[node] { i >= @first_claim[node] or not @is_waiting_claim(at, node) }
}

spec fn Backlog.stops_at_claim(self, node: Int) -> Bool {
  0 <= node < @items.size
    and if @items[node].get(@first_claim[node]) is some(at) { @is_waiting_claim(at, node) }
}

spec fn Backlog.is_tallied(self) -> Bool {
  every group, members in @claimants {
    members.size() == @claiming_members[group]
      and every member in members.keys() { @tree.parent_of(member) == group }
  }
}

// The node's cursor is at its first claim, and its parent counts it just if it's claiming.
spec fn Backlog.is_settled(self, node: Int) -> Bool {
  if @tree.parent_of(node) is some(parent) {
    @skips_no_claim(node)
      and @stops_at_claim(node)
      and @claimants[parent].has(Size(node)) == @is_claiming(Size(node))
  }
}

// Work under this node has been served, so it may have stopped claiming, but it can't have started.
spec fn Backlog.is_unchecked(self, node: Int) -> Bool {
  if @tree.parent_of(node) is some(parent) {
    @skips_no_claim(node)
      and if @is_contested(parent) {
        @claimants[parent].has(Size(node))
      } else {
        not @is_claiming(Size(node))
      }
  }
}

proof fn claims_rise(backlog: Backlog, node: Size) {
  require backlog.is_current() and root < node < backlog.items.size and backlog.is_claiming(node)
  claim every above in backlog.tree.nodes[node].lineage.nodes {
    above == node or backlog.is_contested(above)
  }

  decreases node

  unfold backlog.is_current()
  prove backlog.is_settled(node)
  if backlog.tree.parent_of(node) is some(parent) and parent != root {
    claims_rise(backlog, parent)
  }
}

// Waiting work that's a claim of a node makes it claim, and all the groups above it contested.
proof fn claims_are_noticed(backlog: Backlog, at: Size, node: Size) {
  require backlog.is_current() and node > root
  require backlog.is_waiting_claim(at, node) and backlog.works[at].is_under(node)
  claim backlog.is_claiming(node)
  claim every above in backlog.works[at].lineage.nodes {
    above >= node or backlog.is_contested(above)
  }

  claims_rise(backlog, node)
  tree.lineages_nest(backlog.tree, backlog.works[at].lineage.last(), node)
  prove every above in backlog.works[at].lineage.nodes {
    if above < node { backlog.tree.is_at_or_above(above, node) }
  }
}

proof fn contests_have_claims(backlog: Backlog, group: Size) {
  require backlog.is_current() and group < backlog.items.size and backlog.is_contested(group)
  claim backlog.has_claim_below(group)
  decreases backlog.items.size - group

  member = backlog.claimants[group].keys()[0]
  prove every work in backlog.works {
    if work.is_under(member) { work.is_under(group) }
  }

  // Follow the claiming members down, to one whose cursor stands on a claim of its own.
  if backlog.is_contested(member) {
    contests_have_claims(backlog, member)
  } else {
    at = backlog.items[member][backlog.first_claim[member]]
    prove is_claim_below(backlog.works[at], group, backlog.held, backlog.tree)
  }
}

// A claim from inside a group makes it contested, and the member that it comes through claiming.
proof fn claim_is_counted(backlog: Backlog, at: Size, group: Size) {
  require backlog.is_current() and at < backlog.works.size and not backlog.is_served[at]
  require is_claim_below(backlog.works[at], group, backlog.held, backlog.tree)
  claim backlog.is_contested(group)
  claim every member in backlog.works[at].lineage.nodes {
    if backlog.tree.parent_of(member) == group { backlog.is_claiming(member) }
  }

  work = backlog.works[at]
  if work.lineage.nodes.first_where(
    node => node > group and is_within(work, node, backlog.held, backlog.tree)
  ) is some(node) {
    claims_are_noticed(backlog, at, node)
  }
}

pub proof fn contested_means_claimed(backlog: Backlog) {
  require backlog.is_current()
  claim every group in 0..backlog.items.size {
    backlog.is_contested(group) == backlog.has_claim_below(group)
  } by {
    if backlog.is_contested(group) { contests_have_claims(backlog, group) }
    prove every at, work in backlog.works {
      if not backlog.is_served[at] and is_claim_below(work, group, backlog.held, backlog.tree) {
        backlog.is_contested(group)
      }
    } by {
      claim_is_counted(backlog, at, group)
    }
  }
}

pub proof fn uncontested_below(backlog: Backlog, at: Size, top: Size) {
  require backlog.is_current() and at < backlog.works.size
  require backlog.works[at].is_under(top) and not backlog.is_contested(top)
  claim every node in backlog.works[at].lineage.nodes {
    if node > top {
      not backlog.is_claiming(node) and not backlog.is_waiting_claim(at, node)
    }
  } by {
    tree.lineages_nest(backlog.tree, backlog.works[at].lineage.last(), node)
    if backlog.is_claiming(node) { claims_rise(backlog, node) }
  }
}

pub proof fn let_in_has_turns(backlog: Backlog, at: Size) {
  require backlog.is_current() and backlog.is_let_in(at)
  claim every member in backlog.works[at].lineage.nodes {
    if backlog.tree.parent_of(member) is some(group) { backlog.has_turn(member, group) }
  } by {
    contested_means_claimed(backlog)
    if backlog.tree.parent_of(member) is some(group) {
      prove backlog.works[at].is_under(group) and backlog.items[member].has(at)
      if backlog.is_contested(group) { claim_is_counted(backlog, at, group) }
    }
  }
}

proof fn let_in_is_counted(backlog: Backlog, at: Size) {
  require backlog.is_current() and backlog.is_let_in(at)
  claim every node in backlog.works[at].lineage.nodes { backlog.is_unchecked(node) } by {
    let_in_has_turns(backlog, at)
    unfold backlog.is_current()
    prove backlog.is_settled(node)
  }
}

proof fn charging_makes_no_claims(before: Backlog, after: Backlog, at: Size) {
  require at < before.works.size and usage.is_charged(before.held, after.held, before.works[at])
  require identical(after.tree, before.tree) and identical(after.works, before.works)
  require after.is_served == before.is_served.with_item_at(at, true)
  claim every node in 0..before.items.size {
    every other in before.items[node] {
      if before.works[at].is_under(node) {
        before.is_waiting_claim(other, node) or not after.is_waiting_claim(other, node)
      } else {
        before.is_waiting_claim(other, node) == after.is_waiting_claim(other, node)
      }
    }
  }
}

// Work becomes eligible only when one of its groups stops being contested.
pub proof fn was_eligible(before: Backlog, after: Backlog, at: Size, other: Size) {
  require before.is_current() and after.is_current() and after.is_eligible(other)
  require at < before.works.size and usage.is_charged(before.held, after.held, before.works[at])
  require identical(after.tree, before.tree) and identical(after.works, before.works)
  require after.is_served == before.is_served.with_item_at(at, true)
  require after.reserved == before.reserved
  require every group in after.works[other].lineage.nodes {
    after.is_contested(group) == before.is_contested(group)
  }

  claim before.is_eligible(other) and other != at

  contested_means_claimed(before)
  contested_means_claimed(after)
  work = after.works[other]
  prove every node in work.lineage.nodes {
    if is_within(work, node, after.held, after.tree) {
      is_within(work, node, before.held, before.tree)
    }
  }
}
