// Totals of work for each tenant. A group's total includes its members', and the root's everyone's.
import ./amounts { Amount, amount_of }
import ./tree { Lineage, Tree, root }

// What a tenant has asked for or been granted. Older work has a lower serial number.
pub data Work { serial: Size, lineage: Lineage, demand: List<Amount> }

// Whether the node is this work's tenant, or a group above it.
pub spec fn Work.is_under(self, node: Int) -> Bool { @lineage.nodes.any(above => above == node) }

// How much of resource r this work adds to a node's total.
pub spec fn Work.charge(self, node: Int, r: Int) -> Int {
  if @is_under(node) { amount_of(@demand, r) } else { 0 }
}

// The work belongs to one of this tree's tenants, which has no members.
pub spec fn Work.is_in(self, tree: Tree) -> Bool {
  leaf = @lineage.last()
  root < leaf < tree.nodes.size
    and tree.nodes[leaf].lineage.nodes == @lineage.nodes
    and tree.nodes[leaf].children.is_empty()
    and @demand.size == tree.resource_count
}

// For each node, an amount of each resource.
pub type Usage = List<List<Amount>>

pub spec fn held_by(usage: Usage, node: Int, r: Int) -> Int {
  if usage.get(node) is some(row) { amount_of(row, r) } else { 0 }
}

// `after` is `before` with this work added.
pub spec fn is_charged(before: Usage, after: Usage, work: Work) -> Bool {
  after.size == before.size and every node, row in before {
    after[node].size == row.size
      and every r, was in row { after[node][r] == was + work.charge(node, r) }
  }
}

pub spec fn has_grown(before: Usage, after: Usage) -> Bool {
  every node, row in before {
    every r, was in row { held_by(after, node, r) >= was }
  }
}

pub spec fn covers(usage: Usage, tree: Tree) -> Bool {
  usage.size == tree.nodes.size and every row in usage { row.size == tree.resource_count }
}

pub fn empty(node_count: Size, resource_count: Size) -> Usage {
  List.filled(node_count, amounts.zeros(resource_count))
}

// How much of each resource nobody holds.
pub fn free(usage: Usage, tree: Tree) -> List<Amount> {
  List.filled_by(tree.resource_count, r => Amount(tree.capacity()[r] - usage[root][r]))
}

pub fn add(edit usage: Usage, work: Work) { add_times(edit usage, work, 1) }
pub fn subtract(edit usage: Usage, work: Work) { add_times(edit usage, work, -1) }

fn add_times(edit usage: Usage, work: Work, times: Int) {
  claim usage.size == old usage.size
  claim every node, row in old usage {
    usage[node].size == row.size
      and every r, was in row { usage[node][r] == was + times * work.charge(node, r) }
  }

  for done, above in work.lineage.nodes {
    invariant every node, row in old usage {
      is_done = work.lineage.nodes[..done].any(each => each == node)
      usage[node].size == row.size and every r, was in row {
        usage[node][r] == if is_done { was + times * amount_of(work.demand, r) } else { was }
      }
    }

    amounts.add(edit usage[above], work.demand, times)
  }
}
