// The order in which work gets its turn.
//
// A Queue lasts for one pass over a list of work, during which usage only grows. So work that has
// been passed over because it didn't fit never has to be looked at again.
import ./share { Share }
import ./tree { Tree, root }
import ./usage { Usage, Work }

pub type Queue { tree: read Tree, works: [Work], lines: List<Line> }

// What's waiting at or below one node.
type Line {
  // Positions in `works`, oldest first.
  items: List<Size> = [],
  // For a tenant with no members, how many of those have had their turn.
  offered: Size = 0,
  // For a group, the members that may still have work to offer.
  members: Heap<Member> = Heap(),
}

type Member { node: Size, share: Share }

// The smallest share goes first, and in a tie, the tenant that was added first.
fn goes_before(a: Member, b: Member) -> Bool {
  if a.node < b.node { not b.share.is_below(a.share) } else { a.share.is_below(b.share) }
}

pub fn Queue.new(tree: Tree, works: [Work], held: Usage) -> Queue {
  var lines = List.filled(tree.nodes.size, Line {})
  var by_age = List<Size>.filled_by(works.size, at => Size(at))
  by_age.sort_by_int(at => works[at].serial)
  for at in by_age {
    for node in works[at].lineage.nodes { lines[node].items.push(at) }
  }

  var queue = Queue { tree, works, lines }
  queue.line_up(root, held)
  queue
}

// Offers the position of the work whose turn it is. If the caller doesn't `serve` it, the turn
// passes on, as though that work weren't eligible.
pub fn Queue.next(edit self) -> Size? {
  var node = root
  loop {
    edit line = @lines[node]
    if line.members.peek() is some(first) {
      node = first.node
    } else if @tree.nodes[node].children.is_empty() and line.offered < line.items.size {
      line.offered += 1
      return line.items[line.offered - 1]
    } else {
      node = try @tree.nodes[node].parent
      @lines[node].members.pop(goes_before)
    }
  }
}

// Records that the work which was just offered has been taken. `held` has to include it.
pub fn Queue.serve(edit self, at: Size, held: Usage) {
  for node in @works[at].lineage.nodes {
    parent = @tree.nodes[node].parent else continue
    @lines[parent].members.replace_first(@member(node, held), goes_before)
  }
}

// Orders the members of every group from `top` down.
fn Queue.line_up(edit self, top: Size, held: Usage) {
  var groups: List<Size> = [top]
  while groups.pop() is some(group) {
    waiting = @tree.nodes[group].children.filter(child => not @lines[child].items.is_empty())
    @lines[group].members = Heap.of(waiting.map(child => @member(child, held)), goes_before)
    groups.extend(waiting)
  }
}

fn Queue.member(self, node: Size, held: Usage) -> Member {
  Member { node, share: share.dominant(held[node], @tree.capacity(), @tree.nodes[node].weight) }
}
