// The order in which work gets its turn: by smallest share at each level, among the members that
// no claim shuts out.
//
// A Queue lasts for one pass over a list of work. Granting only adds to usage, so it never looks
// back for work that has come to fit or become a claim. If usage does fall, as it does in a plan to
// preempt, that work is left for the next pass.
import ./backlog { Backlog }
import ./ranking { Member, Ranking }
import ./share
import ./tree { Tree, root }
import ./usage { Usage, Work }

pub type Queue {
  pub readonly backlog: Backlog,
  // For each group, the members that may still have work to offer.
  rankings: List<Ranking>,
  // For each tenant with no members, how many of its items have had their turn.
  offered: List<Size>,
}

// `at` is a position in the list of work, and `guarantor` is the deepest node that it's a claim of.
pub data Turn { at: Size, guarantor: Size }

pub fn Queue.new(tree: Tree, works: [Work], held: Usage) -> Queue {
  proved require every work in works { work.is_in(tree) }
  claim identical(result.backlog.tree, tree) and identical(result.backlog.works, works)
  claim result.backlog.held == held
    and every is_served in result.backlog.is_served { not is_served }
  claim if usage.covers(held, tree) { result.backlog.is_current() }

  var queue = Queue {
    backlog: Backlog.new(tree, works, held),
    rankings: List.filled(tree.nodes.size, Ranking.empty()),
    offered: List.filled(tree.nodes.size, Size(0)),
  }

  queue.line_up(root, held)
  queue
}

pub fn Queue.has_claims(self) -> Bool { @backlog.is_contested(root) }

// Offers the work whose turn it is. If the caller doesn't `serve` it, the turn passes on, but a
// claim still shuts others out.
pub fn Queue.next(edit self, held: Usage) -> Turn? {
  claim if result is some(turn) { @backlog.works[turn.at].is_under(turn.guarantor) }
  claim identical(@backlog, old @backlog)
  claim if @backlog.is_current() and @backlog.held == held and result is some(turn) {
    @backlog.is_let_in(turn.at)
  }

  loop {
    at = try @next_in_line()
    if @backlog.is_served[at] { continue }
    if @backlog.guarantor(at, held) is some(guarantor) { return Turn { at, guarantor } }
  }
}

// Records that the work which was just offered has been taken. `held` has to include it.
pub fn Queue.serve(edit self, turn: Turn, held: Usage) {
  spec was = old @backlog
  claim @backlog.is_served == was.is_served.with_item_at(turn.at, true) and @backlog.held == held
  claim if was.is_current()
      and was.is_let_in(turn.at)
      and usage.is_charged(was.held, held, was.works[turn.at]) {
    @backlog.is_current()
  }

  reopened = @backlog.serve(turn.at, held)
  for node in @backlog.works[turn.at].lineage.nodes {
    // The node is first among its parent's members, since the turn came through it.
    if @backlog.tree.nodes[node].parent is some(parent) { @rank_again(node, parent, held) }
    if node == reopened {
      @line_up(node, held)
      return
    }
  }
}

fn Queue.rank_again(edit self, first: Size, group: Size, held: Usage) {
  if @backlog.has_turn(first, group) {
    @rankings[group].rank_first_by(@member(first, held).share)
  } else {
    @rankings[group].remove_first()
  }
}

// Follows the smallest shares down to a tenant, and returns its oldest work that hasn't had a turn.
fn Queue.next_in_line(edit self) -> Size? {
  var node = root
  loop {
    if @rankings[node].first() is some(first) {
      node = first
    } else if @backlog.tree.nodes[node].children.is_empty()
        and @backlog.items[node].get(@offered[node]) is some(at) {
      @offered[node] += 1
      return at
    } else {
      node = try @backlog.tree.nodes[node].parent
      @rankings[node].remove_first()
    }
  }
}

// Gives all the work below `top` a new turn, apart from members that claims shut out.
fn Queue.line_up(edit self, top: Size, held: Usage) {
  var nodes: List<Size> = [top]
  while nodes.pop() is some(node) {
    waiting = @backlog.tree.nodes[node].children.filter(child => @backlog.has_turn(child, node))
    @rankings[node] = Ranking.of(waiting.map(child => @member(child, held)))
    @offered[node] = 0
    nodes.extend(waiting)
  }
}

fn Queue.member(self, node: Size, held: Usage) -> Member {
  tree = @backlog.tree
  Member { node, share: share.dominant(held[node], tree.capacity(), tree.nodes[node].weight) }
}
