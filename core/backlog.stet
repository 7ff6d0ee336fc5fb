// The work that's waiting under each node, and which nodes have claims.
//
// Work is a *claim* of a tenant or a group if it would leave that node within its minimum. While
// any members of a group have claims, at any depth, the group is *contested*, and only those
// members get turns. A node that isn't contested then offers just the work that's within its own
// minimum. With no claims at all, that node is the root, whose minimum is the capacity.
//
// Granting only adds to usage, so a Backlog never looks back for work that has become a claim.
import ./amounts
import ./tree { Tree, root }
import ./usage { Usage, Work }

pub type Backlog {
  pub readonly tree: read Tree,
  pub readonly works: [Work],
  pub readonly is_served: List<Bool>,
  // For each node, the positions in `works` of what's at or below it, oldest first.
  pub readonly items: List<List<Size>>,
  // For each node, where its first claim is in its items, or their size if it has none.
  first_claim: List<Size>,
  claiming_members: List<Size>,
}

pub fn Backlog.new(tree: Tree, works: [Work], held: Usage) -> Backlog {
  var backlog = Backlog {
    tree,
    works,
    is_served: List.filled(works.size, false),
    items: items_by_node(tree, works),
    first_claim: List.filled(tree.nodes.size, Size(0)),
    claiming_members: List.filled(tree.nodes.size, Size(0)),
  }

  for node in reverse 0..tree.nodes.size {
    parent = tree.nodes[node].parent else continue
    backlog.find_claim(node, held)
    if backlog.is_claiming(node) { backlog.claiming_members[parent] += 1 }
  }

  backlog
}

fn items_by_node(tree: Tree, works: [Work]) -> List<List<Size>> {
  var items = List.filled(tree.nodes.size, List<Size>())
  var by_age = List<Size>.filled_by(works.size, at => Size(at))
  by_age.sort_by_int(at => works[at].serial)
  for at in by_age {
    for node in works[at].lineage.nodes { items[node].push(at) }
  }

  items
}

pub fn Backlog.is_contested(self, group: Size) -> Bool { @claiming_members[group] > 0 }

// Whether this member of the group has work, and no sibling's claim shuts it out.
pub fn Backlog.has_turn(self, member: Size, group: Size) -> Bool {
  if @is_contested(group) { @is_claiming(member) } else { not @items[member].is_empty() }
}

// Returns the deepest node that this work is a claim of, or the root if nobody has any claims.
// Returns none if the work is shut out.
pub fn Backlog.guarantor(self, at: Size, held: Usage) -> Size? {
  node = @works[at].lineage.nodes.first_where(node => not @is_contested(node))
    else panic("a tenant that has work has no members")

  if node == root or @is_claim(at, node, held) { node } else { none }
}

// Records that work which wasn't shut out has been taken. `held` has to include it. Returns the
// highest group whose last claim has gone with that.
pub fn Backlog.serve(edit self, at: Size, held: Usage) -> Size? {
  @is_served[at] = true
  var reopened: Size? = none
  for node in reverse @works[at].lineage.nodes {
    parent = @tree.nodes[node].parent else continue
    @find_claim(node, held)
    if @is_contested(parent) and not @is_claiming(node) {
      @claiming_members[parent] -= 1
      if not @is_contested(parent) { reopened = parent }
    }
  }

  reopened
}

fn Backlog.is_claiming(self, node: Size) -> Bool {
  @is_contested(node) or @first_claim[node] < @items[node].size
}

fn Backlog.find_claim(edit self, node: Size, held: Usage) {
  while @items[node].get(@first_claim[node]) is some(at) {
    if not @is_served[at] and @is_claim(at, node, held) { return }
    @first_claim[node] += 1
  }
}

fn Backlog.is_claim(self, at: Size, node: Size, held: Usage) -> Bool {
  amounts.shortage(@works[at].demand, held[node], @tree.nodes[node].minimum) is none
}
