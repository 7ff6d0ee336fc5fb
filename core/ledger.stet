// The record of what has been granted. Whatever the policy proposes, only this module can hand out
// capacity or take it back.
import ./amounts { Amount, amount_of }
import ./tree { Tree, root }
import ./usage { Usage, Work }

// A notice that has been given. `round` says which call gave it.
pub data GivenNotice { start: Moment, length: Duration, round: Size = 0 }

pub fn GivenNotice.deadline(self) -> Moment { @start + @length }

pub data Grant { work: Work, notice: GivenNotice? = none }

// Whether the grant has had its full notice. This subtracts, since a Moment plus a Duration stops
// at the end of time, and would come early.
pub fn Grant.is_due(self, now: Moment) -> Bool {
  claim result
    == (@notice is some(given) and now.micros() >= given.start.micros() + given.length.micros())

  @notice is some(given) and now - given.start >= given.length
}

pub type Ledger<Id: Key + Copy + Owned> {
  pub readonly grants: Map<Id, Grant>,
  pub readonly held: Usage,
}
  claim @held.size > 0
  claim every _, grant in @grants {
    every node in grant.work.lineage.nodes { node < @held.size }
  }
  // What a tenant is said to hold is exactly the total of its grants and its members' grants,
  // whether or not they're under notice.
  claim every node, row in @held {
    every r, amount in row {
      amount == @grants.values().sum(grant => grant.work.charge(node, r))
    }
  }

pub fn Ledger.new(resource_count: Size) -> Ledger<Id> {
  Ledger { grants: Map(), held: usage.empty(1, resource_count) }
}

// Opens an account for the node that has just been added to the tree.
pub fn Ledger.add_node(edit self) { @held.push(amounts.zeros(@held[root].size)) }

pub spec fn Ledger.is_within(self, capacity: [Amount]) -> Bool {
  @held[root].size == capacity.size and every r, whole in capacity { @held[root][r] <= whole }
}

// Grants the work if it fits in the capacity that's free, and returns whether it did.
pub fn Ledger.grant(edit self, id: Id, work: Work, capacity: [Amount]) -> Bool {
  require not @grants.has(id) and work.lineage.last() < @held.size
  claim if (old self).is_within(capacity) { @is_within(capacity) }
  claim result == every r, amount in work.demand {
    amount == 0 or (old @held)[root][r] + amount <= capacity[r]
  }

  claim if result { usage.is_charged(old @held, @held, work) } else { identical(self, old self) }

  if amounts.shortage(work.demand, @held[root], capacity) is not none { return false }
  usage.add(edit @held, work)
  @grants.put(id, Grant { work })
  true
}

// Returns false if there's no such grant.
pub fn Ledger.release(edit self, id: Id) -> Bool {
  claim result == (old @grants).has(id) and not @grants.has(id)
  claim same_apart_from(id, old @grants, @grants)

  claim @held.size == old @held.size
  claim if (old @grants).get(id) is some(gone) {
    every node, row in old @held {
      @held[node].size == row.size
        and every r, was in row { @held[node][r] == was - gone.work.charge(node, r) }
    }
  }

  grant = @grants.swap_remove(id) else return false
  usage.subtract(edit @held, grant.work)
  true
}

pub fn Ledger.give_notice(edit self, id: Id, notice: GivenNotice) {
  claim @grants.get(id) is some(grant) and grant.notice == notice
  claim same_apart_from(id, old @grants, @grants)

  @grants[id].notice = notice
}

pub fn Ledger.cancel_notice(edit self, id: Id) {
  claim @grants.get(id) is some(grant) and grant.notice is none
  claim same_apart_from(id, old @grants, @grants)

  @grants[id].notice = none
}

// Takes a grant back for a claim from inside `group`, if it has had its full notice. Returns
// whether it did. `resource` is the one that it's taken for, if others don't shield it.
pub fn Ledger.revoke_if_due(
  edit self,
  id: Id,
  group: Size,
  resource: Size?,
  now: Moment,
  tree: Tree,
) -> Bool {
  require @grants.has(id)
  claim result == (old @grants)[id].is_due(now) and result != @grants.has(id)
  claim if not result { identical(@grants, old @grants) }
  claim same_apart_from(id, old @grants, @grants)
  claim every node, row in old @held {
    every r, was in row {
      @held[node][r] == was - if result { (old @grants)[id].work.charge(node, r) } else { 0 }
    }
  }

  // Only the claim's own groups can lose anything within a minimum that counts. That rests on the
  // check below.
  spec work = (old @grants)[id].work
  claim if result {
    (any r, _ in work.demand { shields(work, resource, r) }) and every r, _ in work.demand {
      if shields(work, resource, r) { can_spare(work, r, group, old @held, tree) }
    }
  }

  if not @grants[id].is_due(now) { return false }
  if not may_take(@grants[id].work, group, resource, @held, tree) {
    panic("a preemption would cut into a minimum")
  }

  @release(id)
}

// Whether this work uses `resource`, and its tenant and each group above would still hold their
// minimums of that without it. With no resource, that goes for all that it uses, which has to be
// something. The claim that it's taken for is from inside `group`, so the minimums of that group
// and those above it aren't another tenant's, and don't count.
pub fn may_take(work: Work, group: Size, resource: Size?, held: Usage, tree: Tree) -> Bool {
  claim if result {
    (any r, _ in work.demand { shields(work, resource, r) }) and every r, _ in work.demand {
      if shields(work, resource, r) { can_spare(work, r, group, held, tree) }
    }
  }

  if resource is some(r) {
    return work.demand[r] > 0 and not cuts_into_minimum(work, r, group, held, tree)
  }

  work.demand.any(amount => amount > 0) and every r, amount in work.demand {
    amount == 0 or not cuts_into_minimum(work, Size(r), group, held, tree)
  }
}

fn cuts_into_minimum(work: Work, r: Size, group: Size, held: Usage, tree: Tree) -> Bool {
  claim if not result { can_spare(work, r, group, held, tree) }

  own_groups = tree.nodes[group].lineage.nodes
  work.lineage.nodes.any(node => goes_under_minimum(node, work, r, own_groups, held, tree))
}

// Whether the node would hold less than its minimum of resource r without this work, and isn't one
// of the claim's own groups.
pub fn goes_under_minimum(
  node: Size,
  work: Work,
  r: Size,
  own_groups: [Size],
  held: Usage,
  tree: Tree,
) -> Bool {
  node != root
    and held[node][r] - work.demand[r] < tree.nodes[node].minimum[r]
    and not own_groups.has(node)
}

pub spec fn same_apart_from<Id: Key + Copy + Owned>(
  id: Id,
  before: Map<Id, Grant>,
  after: Map<Id, Grant>,
) -> Bool {
  (every other, grant in before { other == id or identical(after.get(other), some(grant)) })
    and every other, grant in after { other == id or identical(before.get(other), some(grant)) }
}

// Whether minimums of resource r count, when this work is taken for `resource`.
pub spec fn shields(work: Work, resource: Size?, r: Int) -> Bool {
  amount_of(work.demand, r) > 0 and (resource is none or resource == r)
}

pub spec fn can_spare(work: Work, r: Int, group: Size, held: Usage, tree: Tree) -> Bool {
  every node in work.lineage.nodes {
    tree.is_at_or_above(node, group)
      or usage.held_by(held, node, r) - amount_of(work.demand, r) >= tree.minimum_of(node, r)
  }
}
