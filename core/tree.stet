// The tenants, with their weights and minimums. Inside the package, a tenant is a position here.
import ./amounts { Amount, amount_of }
import ./share { Weight }

// Stands above the top-level tenants. Its minimum is the capacity, since every other minimum is
// carved out of it.
pub const root: Size = 0

// The path from the root to a node, with both ends.
pub type Lineage { pub readonly nodes: List<Size> }
  claim @nodes.size > 0 and @nodes[0] == root
  claim every j in 0..@nodes.size {
    every i in 0..j { @nodes[i] < @nodes[j] }
  }

pub fn Lineage.of_root() -> Lineage { Lineage { nodes: [root] } }

pub fn Lineage.last(self) -> Size { @nodes[@nodes.size - 1] }

pub fn Lineage.child(self, node: Size) -> Lineage {
  require node > @last()

  Lineage { nodes: @nodes + [node] }
}

pub data Node {
  parent: Size?,
  lineage: Lineage,
  children: List<Size> = [],
  weight: Weight,
  minimum: List<Amount>,
  // The total of the children's minimums.
  promised: List<Amount>,
}

pub type Tree { pub readonly resource_count: Size, pub readonly nodes: List<Node> }
  claim @nodes.size > 0
  claim every node in @nodes {
    node.minimum.size == @resource_count and node.promised.size == @resource_count
  }
  claim every at, node in @nodes {
    if node.parent is some(parent) { parent < at } else { at == root }
  }
  // The children and the lineages agree with the parents.
  claim every at, node in @nodes {
    node.lineage.nodes
      == if node.parent is some(parent) { @nodes[parent].lineage.nodes + [at] } else { [root] }
  }
  claim every at, node in @nodes {
    if node.parent is some(parent) { @nodes[parent].children.has(at) }
  }
  claim every at, node in @nodes {
    every j, child in node.children {
      @parent_of(child) == at and every i in 0..j { node.children[i] < child }
    }
  }
  claim every node in @nodes {
    path = node.lineage.nodes
    every i in 1..path.size { @parent_of(path[i]) == path[i - 1] }
  }
  // All minimums can be met at once.
  claim every at, node in @nodes {
    every r in 0..@resource_count {
      promised(@nodes, at, r) == node.promised[r] and node.promised[r] <= node.minimum[r]
    }
  }

// The total of the minimums directly under `parent`.
pub spec fn promised(nodes: [Node], parent: Int, r: Int) -> Int {
  nodes.sum(node => if node.parent == parent { amount_of(node.minimum, r) } else { 0 })
}

// The minimums under one parent would add up to more than it has of this resource.
pub data Overpromised { resource: Size }

pub fn Tree.new(take capacity: List<Amount>) -> Tree {
  resource_count = capacity.size
  nothing = amounts.zeros(resource_count)
  top = Node {
    parent: none,
    lineage: Lineage.of_root(),
    weight: 1,
    minimum: capacity,
    promised: nothing,
  }

  Tree { resource_count, nodes: [top] }
}

pub fn Tree.capacity(self) -> [Amount] { @nodes[root].minimum }

pub fn Tree.add(edit self, parent: Size, weight: Weight, take minimum: List<Amount>) -> Size {
  require parent < @nodes.size and minimum.size == @resource_count

  // A minimum is refused only if it can't be met.
  claim fails == any r, amount in old minimum {
    promised(old @nodes, parent, r) + amount > (old @nodes)[parent].minimum[r]
  }

  claim if fails { identical(self, old self) }
  claim if succeeds {
    @nodes[result].parent == parent
      and @nodes[result].minimum == old minimum
      and @nodes[result].weight == weight
  }

  claim if succeeds { result == old @nodes.size and @nodes.size == result + 1 }
  claim every at, was in old @nodes {
    @nodes[at].lineage == was.lineage and (at == parent or @nodes[at].children == was.children)
  }

  added = @nodes.size
  edit above = @nodes[parent]
  if amounts.shortage(minimum, above.promised, above.minimum) is some(resource) {
    fail Overpromised { resource }
  }

  amounts.add(edit above.promised, minimum)
  above.children.push(added)
  lineage = above.lineage.child(added)
  @nodes.push(Node { parent, lineage, weight, minimum, promised: amounts.zeros(@resource_count) })
  added
}

pub fn Tree.set_weight(edit self, node: Size, weight: Weight) { @nodes[node].weight = weight }

// For the root, this sets the capacity.
pub fn Tree.set_minimum(edit self, node: Size, take minimum: List<Amount>) {
  require node < @nodes.size and minimum.size == @resource_count

  // It's refused only if it's less than the members are promised, or more than the parent has left.
  spec was = old @nodes
  claim fails == any r, amount in old minimum {
    amount < promised(was, node, r)
      or (was[node].parent is some(parent)
        and promised(was, parent, r) - was[node].minimum[r] + amount > was[parent].minimum[r])
  }

  claim if fails { identical(self, old self) } else { @nodes[node].minimum == old minimum }

  nothing = amounts.zeros(@resource_count)
  if amounts.shortage(@nodes[node].promised, nothing, minimum) is some(resource) {
    fail Overpromised { resource }
  }

  if @nodes[node].parent is some(parent) {
    var total = copy @nodes[parent].promised
    amounts.add(edit total, @nodes[node].minimum, -1)
    if amounts.shortage(minimum, total, @nodes[parent].minimum) is some(resource) {
      fail Overpromised { resource }
    }

    amounts.add(edit total, minimum)
    @nodes[parent].promised = total
  }

  @nodes[node].minimum = minimum
}

pub spec fn Tree.parent_of(self, node: Int) -> Size? { @nodes.get(node)?.parent }

pub spec fn Tree.weight_of(self, node: Int) -> Weight { @nodes.get(node)?.weight else 1 }

pub spec fn Tree.minimum_of(self, node: Int, r: Int) -> Int {
  if @nodes.get(node) is some(found) { amount_of(found.minimum, r) } else { 0 }
}

// The groups above one of a node's groups are the node's groups too, and come before it.
pub proof fn lineages_nest(tree: Tree, node: Size, group: Size) {
  require tree.is_at_or_above(group, node)
  claim group <= node
  claim every above: Int {
    tree.is_at_or_above(above, group) == (tree.is_at_or_above(above, node) and above <= group)
  }

  decreases node

  if group != node and tree.nodes[node].parent is some(parent) {
    lineages_nest(tree, parent, group)
  }
}

pub proof fn leaves_end_lineages(tree: Tree, node: Size, above: Size) {
  require tree.is_at_or_above(above, node)
  claim above == node or not tree.nodes[above].children.is_empty()
  decreases node

  if above != node and tree.nodes[node].parent is some(parent) {
    leaves_end_lineages(tree, parent, above)
  }
}

pub spec fn Tree.is_at_or_above(self, node: Int, other: Int) -> Bool {
  @nodes.get(other) is some(found) and found.lineage.nodes.any(above => above == node)
}
