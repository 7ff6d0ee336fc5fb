// Why a Queue offers the right work, and misses none.

part of queue

spec fn Queue.is_sound(self) -> Bool { @backlog.is_current() and @has_true_shares() }

spec fn Queue.has_true_shares(self) -> Bool {
  every ranking in @rankings {
    every member in ranking.members() { is_up_to_date(member, @backlog.held, @backlog.tree) }
  }
}

// Each node on the way to this work is ranked, and its tenant has yet to offer it.
spec fn Queue.is_in_line(self, at: Int) -> Bool {
  @backlog.works.get(at) is some(work)
    and (every node in work.lineage.nodes {
      if @backlog.tree.parent_of(node) is some(group) { @rankings[group].has(node) }
    })
    and any i, item in @backlog.items[work.lineage.last()] {
      item == at and i >= @offered[work.lineage.last()]
    }
}

spec fn Queue.lines_up_all_but(self, skipped: Size?) -> Bool {
  every at in 0..@backlog.works.size {
    if @backlog.is_eligible(at) and skipped != at { @is_in_line(at) }
  }
}

// Each node on the way to this one is first among its parent's members.
spec fn Queue.leads_to(self, last: Int) -> Bool {
  @backlog.tree.nodes.get(last) is some(end) and every node in end.lineage.nodes {
    if @backlog.tree.parent_of(node) is some(group) { @rankings[group].first() == node }
  }
}

spec fn Queue.is_at_head(self, at: Size) -> Bool {
  work = @backlog.works.get(at) else return false
  leaf = work.lineage.last()
  @leads_to(leaf) and @backlog.items[leaf].get(@offered[leaf] - 1) == at
}

// The node has just been lined up.
spec fn Queue.is_fresh(self, node: Int) -> Bool {
  0 <= node < @rankings.size
    and @offered[node] == 0
    and (every member in @rankings[node].members() {
      is_up_to_date(member, @backlog.held, @backlog.tree)
    })
    and every child in @backlog.tree.nodes[node].children {
      if @backlog.has_turn(child, Size(node)) { @rankings[node].has(child) }
    }
}

spec fn Queue.is_as_in(self, before: Queue, node: Int) -> Bool {
  0 <= node < @rankings.size
    and node < before.rankings.size
    and identical(@rankings[node], before.rankings[node])
    and @offered[node] == before.offered[node]
}

spec fn Queue.has_turns_below(self, work: Work, top: Size) -> Bool {
  work.is_under(top) and every node in work.lineage.nodes {
    if node > top and @backlog.tree.parent_of(node) is some(group) {
      @backlog.has_turn(node, group)
    }
  }
}

// What `line_up` does.
spec fn Queue.is_lined_up(self, before: Queue, top: Size) -> Bool {
  identical(@backlog, before.backlog)
    and (every node in 0..@rankings.size { @is_fresh(node) or @is_as_in(before, node) })
    and every work in @backlog.works {
      if @has_turns_below(work, top) {
        every node in work.lineage.nodes { node < top or @is_fresh(node) }
      }
    }
}

// What `rank_again` does. Only members with no turn have left, and those on the work's lineage, as
// far as `last`, have their new shares.
spec fn Queue.is_reranked(self, before: Queue, work: Work, last: Size) -> Bool {
  @rankings.size == before.rankings.size and every group, ranking in @rankings {
    (every member in before.rankings[group].members() {
      if @backlog.has_turn(member.node, Size(group)) { ranking.has(member.node) }
    })
      and every member in ranking.members() {
        if work.is_under(member.node) and member.node <= last {
          is_up_to_date(member, @backlog.held, @backlog.tree)
        } else {
          before.rankings[group].members().has(member)
        }
      }
  }
}

proof fn head_comes_first(queue: Queue, at: Size) {
  require queue.is_offering(at)
  claim queue.comes_first(at)

  prove every other, work in queue.backlog.works {
    if queue.backlog.is_eligible(other) {
      goes_first(queue.backlog.works[at], work, queue.backlog.held, queue.backlog.tree)
    }
  } by {
    if other != at { head_goes_before(queue, at, other) }
  }
}

proof fn head_goes_before(queue: Queue, at: Size, other: Size) {
  require queue.has_true_shares() and queue.is_at_head(at) and queue.is_in_line(other)
  claim goes_first(
    queue.backlog.works[at],
    queue.backlog.works[other],
    queue.backlog.held,
    queue.backlog.tree,
  )

  tree = queue.backlog.tree
  prove every a in queue.backlog.works[at].lineage.nodes {
    every b in queue.backlog.works[other].lineage.nodes {
      if a != b and tree.parent_of(a) == tree.parent_of(b) {
        order.ranks_before(a, b, queue.backlog.held, tree)
      }
    }
  } by {
    if tree.parent_of(a) is some(group) {
      members = queue.rankings[group].members()
      prove queue.rankings[group].first() == a and queue.rankings[group].has(b)
      ranking.first_goes_first(queue.rankings[group])
      if members.first_where(member => member.node == b) is some(member) {
        order.shares_decide(members[0], member, queue.backlog.held, tree)
      }
    }
  }
}

// Work that's under a group is under one of its members.
proof fn goes_through_member(work: Work, tree: Tree, node: Size) {
  require work.is_in(tree) and work.is_under(node) and node != work.lineage.last()
  claim any member in work.lineage.nodes {
    tree.parent_of(member) == node
      and every each in work.lineage.nodes { each <= node or each >= member }
  }
}

proof fn nothing_is_left_under(queue: Queue, node: Size) {
  require node < queue.rankings.size and queue.rankings[node].members().is_empty()
  require not queue.backlog.tree.nodes[node].children.is_empty()
    or queue.offered[node] >= queue.backlog.items[node].size
  claim every at, work in queue.backlog.works {
    if work.is_under(node) { not queue.is_in_line(at) }
  } by {
    if node != work.lineage.last() { goes_through_member(work, queue.backlog.tree, node) }
  }
}

proof fn waiting_members_lead_on(queue: Queue, top: Size, node: Size, waiting: [Size]) {
  require top <= node < queue.rankings.size
  require waiting
    == queue.backlog.tree.nodes[node].children.filter(child => queue.backlog.has_turn(child, node))
  claim every member in waiting { node < member < queue.rankings.size }
  claim every work in queue.backlog.works {
    if queue.has_turns_below(work, top) and work.is_under(node) {
      every each in work.lineage.nodes {
        each <= node or any member in waiting { member <= each and work.is_under(member) }
      }
    }
  } by {
    if node != work.lineage.last() { goes_through_member(work, queue.backlog.tree, node) }
  }
}

// Work that's let in is in line if each node on its way is either fresh, or has kept its place.
proof fn fresh_nodes_offer(queue: Queue, at: Size) {
  require queue.backlog.is_current() and queue.backlog.is_let_in(at)

  spec work = queue.backlog.works[at]
  claim every node in work.lineage.nodes {
    if queue.backlog.tree.parent_of(node) is some(group) {
      work.is_under(group)
        and queue.backlog.has_turn(node, group)
        and if queue.is_fresh(group) { queue.rankings[group].has(node) }
    }
  }

  claim queue.backlog.items[work.lineage.last()].has(at)

  let_in_has_turns(queue.backlog, at)
}

proof fn ready_at_first(before: Queue, queue: Queue) {
  require queue.is_lined_up(before, root) and queue.backlog.is_current()
  require before.has_true_shares()
  claim queue.has_true_shares() and queue.lines_up_all_but(none)

  prove every at in 0..queue.backlog.works.size {
    if queue.backlog.is_eligible(at) { queue.is_in_line(at) }
  } by {
    fresh_nodes_offer(queue, at)
  }
}

// What `serve` does, from `before` by way of `ranked`.
spec fn Queue.has_served(self, before: Queue, ranked: Queue, at: Size, reopened: Size?) -> Bool {
  work = before.backlog.works.get(at) else return false
  before.is_offering(at)
    and @backlog.is_current()
    and @backlog.follows(before.backlog, at, reopened)
    and usage.is_charged(before.backlog.held, @backlog.held, work)
    and identical(ranked.backlog, @backlog)
    and ranked.offered == before.offered
    and ranked.is_reranked(before, work, reopened else work.lineage.last())
    and if reopened is some(top) { @is_lined_up(ranked, top) } else { identical(self, ranked) }
}

proof fn shares_stay_up_to_date(
  before: Queue,
  ranked: Queue,
  after: Queue,
  at: Size,
  reopened: Size?,
) {
  require after.has_served(before, ranked, at, reopened)
  claim after.has_true_shares()

  work = after.backlog.works[at]
  tree = after.backlog.tree
  if reopened is some(top) {
    backlog.uncontested_below(after.backlog, at, top)
    prove after.has_turns_below(work, top)
  }

  prove every group, ranking in after.rankings {
    every member in ranking.members() { is_up_to_date(member, after.backlog.held, tree) }
  } by {
    if not after.is_fresh(group) {
      prove ranked.rankings[group].members().has(member)
      if work.is_under(member.node) {
        prove work.is_under(group)
          and every each in work.lineage.nodes { each <= group or each >= member.node }
        prove member.node <= (reopened else work.lineage.last())
      } else {
        prove is_up_to_date(member, before.backlog.held, tree)
        order.others_keep_their_shares(member, before.backlog.held, after.backlog.held, work, tree)
      }
    }
  }
}

proof fn eligible_work_stays_in_line(
  before: Queue,
  ranked: Queue,
  after: Queue,
  at: Size,
  reopened: Size?,
) {
  require after.has_served(before, ranked, at, reopened)
  claim after.lines_up_all_but(none)

  prove every other in 0..after.backlog.works.size {
    if after.backlog.is_eligible(other) { after.is_in_line(other) }
  } by {
    stays_in_line(before, ranked, after, at, reopened, other)
  }
}

proof fn stays_in_line(
  before: Queue,
  ranked: Queue,
  after: Queue,
  at: Size,
  reopened: Size?,
  other: Size,
) {
  require after.has_served(before, ranked, at, reopened) and after.backlog.is_eligible(other)
  claim after.is_in_line(other)

  work = after.backlog.works[other]
  tree = after.backlog.tree
  fresh_nodes_offer(after, other)
  if reopened is some(top) and work.is_under(top) {
    // Below `top` it has been lined up afresh, and above, it shares the way that was just taken.
    prove after.has_turns_below(work, top)
    prove every node in work.lineage.nodes { node < top or after.is_fresh(node) }
    share_groups_above(work, after.backlog.works[at], tree, top)
    prove every node in work.lineage.nodes {
      if tree.parent_of(node) is some(group) { after.rankings[group].has(node) }
    } by {
      if tree.parent_of(node) is some(group) and group < top {
        prove node <= top and after.backlog.works[at].is_under(node)
        prove before.rankings[group].first() == node
        prove ranked.rankings[group].has(node)
      }
    }
  } else {
    // None of its groups has been reopened, so it was eligible already.
    if reopened is some(top) {
      prove every node in work.lineage.nodes {
        node < top or not after.backlog.works[at].is_under(node)
      } by {
        if after.backlog.works[at].is_under(node) {
          share_groups_above(work, after.backlog.works[at], tree, node)
        }
      }
    }

    backlog.was_eligible(before.backlog, after.backlog, at, other)
    prove before.is_in_line(other)
    prove every node in work.lineage.nodes {
      if tree.parent_of(node) is some(group) {
        ranked.rankings[group].has(node) and after.rankings[group].has(node)
      }
    }
  }
}

proof fn share_groups_above(work: Work, other: Work, tree: Tree, node: Size) {
  require work.is_in(tree) and other.is_in(tree) and work.is_under(node) and other.is_under(node)
  claim every above in 0..=node { work.is_under(above) == other.is_under(above) } by {
    lineages_nest(tree, work.lineage.last(), node)
    lineages_nest(tree, other.lineage.last(), node)
    prove tree.is_at_or_above(above, node) == tree.is_at_or_above(above, work.lineage.last())
  }
}
