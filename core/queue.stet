// The order in which work gets its turn: by smallest share at each level, among the members that
// no claim shuts out.
//
// A Queue lasts for one pass over a list of work. Granting only adds to usage, so it never looks
// back for work that has come to fit or become a claim. If usage does fall, as it does in a plan to
// preempt, that work is left for the next pass.

part proofs/queue

import ./backlog { Backlog, let_in_has_turns }
import ./order { goes_first, is_up_to_date }
import ./ranking { Member, Ranking }
import ./share
import ./tree { Tree, leaves_end_lineages, lineages_nest, root }
import ./usage { Usage, Work }

pub type Queue {
  pub readonly backlog: Backlog,
  // For each group, the members that may still have work to offer.
  rankings: List<Ranking>,
  // For each tenant with no members, how many of its items have had their turn.
  offered: List<Size>,
}
  claim @rankings.size == @backlog.tree.nodes.size and @offered.size == @rankings.size
  claim every group, ranking in @rankings {
    every member in ranking.members() { @backlog.tree.parent_of(member.node) == group }
  }

// `at` is a position in the list of work, and `guarantor` is the deepest node that it's a claim of.
pub data Turn { at: Size, guarantor: Size }

// The shares are those of `held`, and all the work that's eligible is still in line.
pub spec fn Queue.is_ready(self, held: Usage) -> Bool {
  @backlog.held == held and @is_sound() and @lines_up_all_but(none)
}

// The same, except that this work has just left the head of the line.
pub spec fn Queue.is_offering(self, at: Size) -> Bool {
  @is_sound() and @lines_up_all_but(at) and @backlog.is_let_in(at) and @is_at_head(at)
}

pub fn Queue.new(tree: Tree, works: [Work], held: Usage) -> Queue {
  proved require every work in works { work.is_in(tree) }
  claim identical(result.backlog.tree, tree) and identical(result.backlog.works, works)
  claim result.backlog.held == held
    and result.backlog.reserved is none
    and every is_served in result.backlog.is_served { not is_served }
  claim if usage.covers(held, tree) { result.is_ready(held) }

  var queue = Queue {
    backlog: Backlog.new(tree, works, held),
    rankings: List.filled(tree.nodes.size, Ranking.empty()),
    offered: List.filled(tree.nodes.size, Size(0)),
  }

  spec empty = queue
  queue.line_up(root, held)
  proof if usage.covers(held, tree) { ready_at_first(empty, queue) }
  queue
}

pub fn Queue.has_claims(self) -> Bool { @backlog.is_contested(root) }

// Offers the work whose turn it is. If the caller doesn't `serve` it, the turn passes on, but a
// claim still shuts others out.
pub fn Queue.next(edit self, held: Usage) -> Turn? {
  spec was_ready = (old self).is_ready(held)
  claim identical(@backlog, old @backlog)
  claim if result is some(turn) { @backlog.works[turn.at].is_under(turn.guarantor) }
  claim if was_ready and result is some(turn) { @is_offering(turn.at) and @comes_first(turn.at) }
  claim if was_ready and result is some(turn) {
    not @backlog.is_kept_out(turn.at) and (turn.guarantor == root) != @backlog.has_claim_below(root)
  }

  claim if was_ready and result is none {
    every at in 0..@backlog.works.size { not @backlog.is_eligible(at) }
  }

  loop {
    invariant if was_ready { @is_ready(held) }

    at = try @next_in_line()
    if @backlog.is_served[at] { continue }
    if @backlog.guarantor(at, held) is some(guarantor) {
      if guarantor == root and @backlog.takes_reserved_room(at, held) { continue }
      proof if was_ready { head_comes_first(self, at) }
      return Turn { at, guarantor }
    }
  }
}

// No eligible work should go before this.
pub spec fn Queue.comes_first(self, at: Size) -> Bool {
  at < @backlog.works.size and every other, work in @backlog.works {
    if @backlog.is_eligible(other) {
      goes_first(@backlog.works[at], work, @backlog.held, @backlog.tree)
    }
  }
}

// Records that the work which was just offered has been taken. `held` has to include it.
pub fn Queue.serve(edit self, turn: Turn, held: Usage) {
  spec was = old @backlog
  spec is_fair =
    (old self).is_offering(turn.at) and usage.is_charged(was.held, held, was.works[turn.at])
  claim @backlog.is_served == was.is_served.with_item_at(turn.at, true) and @backlog.held == held
  claim identical(@backlog.tree, was.tree) and identical(@backlog.works, was.works)
  claim @backlog.reserved == was.reserved
  claim if is_fair { @is_ready(held) }

  reopened = @backlog.serve(turn.at, held)
  @rank_again(turn.at, reopened else @backlog.works[turn.at].lineage.last(), held)
  spec ranked = self
  if reopened is some(top) { @line_up(top, held) }
  proof if is_fair {
    shares_stay_up_to_date(old self, ranked, self, turn.at, reopened)
    eligible_work_stays_in_line(old self, ranked, self, turn.at, reopened)
  }
}

// Reserves room for this work, or for none. From then on, other work that isn't a claim is offered
// only if it leaves that room free. All the work that's left gets a new turn.
pub fn Queue.reserve(edit self, at: Size?, held: Usage) {
  spec was = old @backlog
  proved require @backlog.held == held
  claim @backlog.reserved == at and @backlog.is_served == was.is_served and @backlog.held == held
  claim identical(@backlog.tree, was.tree) and identical(@backlog.works, was.works)
  claim if (old self).is_sound() { @is_ready(held) }

  @backlog.reserve(at)
  spec before = self
  @line_up(root, held)
  proof if (old self).is_sound() { ready_at_first(before, self) }
}

// Gives the work that's left a new turn, after usage has fallen.
pub fn Queue.start_again(edit self, held: Usage) {
  @backlog.forget_usage(held)
  @line_up(root, held)
}

// Gives new places to the nodes that this work's turn came through, as far down as `last`.
fn Queue.rank_again(edit self, at: Size, last: Size, held: Usage) {
  spec work = (old @backlog.works)[at]
  spec was_first = (old self).leads_to(work.lineage.last())
  require at < @backlog.works.size
  proved require @backlog.held == held
  claim identical(@backlog, old @backlog) and @offered == old @offered
  claim if was_first { @is_reranked(old self, work, last) }

  for done, node in @backlog.works[at].lineage.nodes {
    invariant done == 0 or work.lineage.nodes[done - 1] <= last
    invariant every group in 0..@rankings.size {
      if done == 0 or group >= work.lineage.nodes[done - 1] {
        identical(@rankings[group], (old @rankings)[group])
      }
    }

    invariant if was_first {
      @is_reranked(old self, work, if done == 0 { root } else { work.lineage.nodes[done - 1] })
    }

    if node > last { break }
    group = @backlog.tree.nodes[node].parent else continue
    prove done > 0 and group == work.lineage.nodes[done - 1]
    prove every each in work.lineage.nodes { each <= group or each >= node }
    prove if was_first { @rankings[group].first() == node }
    if @backlog.has_turn(node, group) {
      @rankings[group].rank_first_by(@member(node, held).share)
    } else {
      @rankings[group].remove_first()
    }
  }
}

// Follows the smallest shares down to a tenant, and returns its oldest work that hasn't had a turn.
fn Queue.next_in_line(edit self) -> Size? {
  claim identical(@backlog, old @backlog) and if (old self).has_true_shares() { @has_true_shares() }
  claim if result is some(at) { @is_at_head(at) }
  claim every at in 0..@backlog.works.size {
    if (old self).is_in_line(at) and result != at { result is not none and @is_in_line(at) }
  }

  var node = root
  loop {
    invariant node < @rankings.size and @leads_to(node) and @offered == old @offered
    invariant if (old self).has_true_shares() { @has_true_shares() }
    invariant every at in 0..@backlog.works.size {
      if (old self).is_in_line(at) { @is_in_line(at) }
    }

    if @rankings[node].first() is some(first) {
      node = first
    } else if @backlog.tree.nodes[node].children.is_empty()
        and @backlog.items[node].get(@offered[node]) is some(at) {
      proof leaves_end_lineages(@backlog.tree, @backlog.works[at].lineage.last(), node)
      @offered[node] += 1
      return at
    } else {
      proof nothing_is_left_under(self, node)
      node = try @backlog.tree.nodes[node].parent
      @rankings[node].remove_first()
    }
  }
}

// Gives all the work below `top` a new turn, apart from members that claims shut out.
fn Queue.line_up(edit self, top: Size, held: Usage) {
  proved require @backlog.held == held and top < @rankings.size
  claim identical(@backlog, old @backlog) and @is_lined_up(old self, top)

  var nodes: List<Size> = [top]
  while nodes.pop() is some(node) {
    invariant every each in nodes { top <= each < @rankings.size }
    invariant every each in 0..@rankings.size { @is_fresh(each) or @is_as_in(old self, each) }
    invariant every work in @backlog.works {
      if @has_turns_below(work, top) {
        every each in work.lineage.nodes {
          each < top
            or @is_fresh(each)
            or any later in nodes { later <= each and work.is_under(later) }
        }
      }
    }

    waiting = @line_up_members(node, held)
    proof waiting_members_lead_on(self, top, node, waiting)
    nodes.extend(waiting)
  }
}

// Returns the members that have turns.
fn Queue.line_up_members(edit self, node: Size, held: Usage) -> List<Size> {
  proved require @backlog.held == held and node < @rankings.size
  claim identical(@backlog, old @backlog) and @is_fresh(node)
  claim every other in 0..@rankings.size { other == node or @is_as_in(old self, other) }
  claim every other in 0..@rankings.size {
    if (old self).is_fresh(other) { @is_fresh(other) }
  }

  claim result == @backlog.tree.nodes[node].children.filter(child => @backlog.has_turn(child, node))

  waiting = @backlog.tree.nodes[node].children.filter(child => @backlog.has_turn(child, node))
  @rankings[node] = Ranking.of(waiting.map(child => @member(child, held)))
  @offered[node] = 0
  waiting
}

fn Queue.member(self, node: Size, held: Usage) -> Member {
  claim result.node == node and is_up_to_date(result, held, @backlog.tree)

  tree = @backlog.tree
  Member { node, share: share.dominant(held[node], tree.capacity(), tree.nodes[node].weight) }
}
