// The order in which work gets its turn.
//
// Work is a *claim* of a tenant or a group if it would leave that node within its minimum. While
// any members of a group have claims, at any depth, only those members get turns. A node whose own
// members have none then offers just the work that's within its own minimum. With no claims at all,
// that node is the root, whose minimum is the capacity.
//
// A Queue lasts for one pass over a list of work. Granting only adds to usage, so it never looks
// back for work that has come to fit or become a claim. If usage does fall, as it does in a plan to
// preempt, that work is left for the next pass.
import ./amounts
import ./share { Share }
import ./tree { Tree, root }
import ./usage { Usage, Work }

pub type Queue { tree: read Tree, works: [Work], is_served: List<Bool>, lines: List<Line> }

// `at` is a position in the list of work, and `guarantor` is the deepest node that it's a claim of.
pub data Turn { at: Size, guarantor: Size }

// What's waiting at or below one node.
type Line {
  // Positions in `works`, oldest first.
  items: List<Size> = [],
  // Where this node's first claim is in `items`, or their size if it has none.
  first_claim: Size = 0,
  // For a tenant with no members, how many of the items have had their turn.
  offered: Size = 0,
  // For a group, the members that may still have work to offer.
  members: Heap<Member> = Heap(),
  claiming_members: Size = 0,
}

fn Line.is_claiming(self) -> Bool { @claiming_members > 0 or @first_claim < @items.size }

type Member { node: Size, share: Share }

// The smallest share goes first, and in a tie, the tenant that was added first.
fn goes_before(a: Member, b: Member) -> Bool {
  if a.node < b.node { not b.share.is_below(a.share) } else { a.share.is_below(b.share) }
}

pub fn Queue.new(tree: Tree, works: [Work], held: Usage) -> Queue {
  var lines = List.filled(tree.nodes.size, Line {})
  var by_age = List<Size>.filled_by(works.size, at => Size(at))
  by_age.sort_by_int(at => works[at].serial)
  for at in by_age {
    for node in works[at].lineage.nodes { lines[node].items.push(at) }
  }

  var queue = Queue { tree, works, is_served: List.filled(works.size, false), lines }
  for node in reverse 0..tree.nodes.size {
    parent = tree.nodes[node].parent else continue
    queue.find_claim(node, held)
    if queue.lines[node].is_claiming() { queue.lines[parent].claiming_members += 1 }
  }

  queue.line_up(root, held)
  queue
}

pub fn Queue.has_claims(self) -> Bool { @lines[root].claiming_members > 0 }

// Offers the work whose turn it is. If the caller doesn't `serve` it, the turn passes on, but a
// claim still shuts others out.
pub fn Queue.next(edit self, held: Usage) -> Turn? {
  claim if result is some(turn) { @works[turn.at].is_under(turn.guarantor) }

  loop {
    at = try @next_in_line()
    if @is_served[at] { continue }
    guarantor = @works[at].lineage.nodes.first_where(node => @lines[node].claiming_members == 0)
      else panic("a tenant that has work has no members")

    if guarantor == root or @is_claim(at, guarantor, held) { return Turn { at, guarantor } }
  }
}

// Records that the work which was just offered has been taken. `held` has to include it.
pub fn Queue.serve(edit self, turn: Turn, held: Usage) {
  @is_served[turn.at] = true
  for node in reverse @works[turn.at].lineage.nodes {
    parent = @tree.nodes[node].parent else continue
    @find_claim(node, held)

    // The node is first among its parent's members, since the turn came through it.
    if @lines[parent].claiming_members == 0 or @lines[node].is_claiming() {
      @lines[parent].members.replace_first(@member(node, held), goes_before)
    } else {
      @lines[parent].members.pop(goes_before)
      @lines[parent].claiming_members -= 1
      if @lines[parent].claiming_members == 0 { @line_up(parent, held) }
    }
  }
}

// Follows the smallest shares down to a tenant, and returns its oldest work that hasn't had a turn.
fn Queue.next_in_line(edit self) -> Size? {
  var node = root
  loop {
    edit line = @lines[node]
    if line.members.peek() is some(first) {
      node = first.node
    } else if @tree.nodes[node].children.is_empty() and line.offered < line.items.size {
      line.offered += 1
      return line.items[line.offered - 1]
    } else {
      node = try @tree.nodes[node].parent
      @lines[node].members.pop(goes_before)
    }
  }
}

// Gives all the work below `top` a new turn, apart from members that claims shut out.
fn Queue.line_up(edit self, top: Size, held: Usage) {
  var nodes: List<Size> = [top]
  while nodes.pop() is some(node) {
    only_claims = @lines[node].claiming_members > 0
    waiting = @tree.nodes[node].children.filter(child => {
      if only_claims { @lines[child].is_claiming() } else { not @lines[child].items.is_empty() }
    })

    @lines[node].members = Heap.of(waiting.map(child => @member(child, held)), goes_before)
    @lines[node].offered = 0
    nodes.extend(waiting)
  }
}

fn Queue.find_claim(edit self, node: Size, held: Usage) {
  while @lines[node].items.get(@lines[node].first_claim) is some(at) {
    if not @is_served[at] and @is_claim(at, node, held) { return }
    @lines[node].first_claim += 1
  }
}

fn Queue.is_claim(self, at: Size, node: Size, held: Usage) -> Bool {
  amounts.shortage(@works[at].demand, held[node], @tree.nodes[node].minimum) is none
}

fn Queue.member(self, node: Size, held: Usage) -> Member {
  Member { node, share: share.dominant(held[node], @tree.capacity(), @tree.nodes[node].weight) }
}
