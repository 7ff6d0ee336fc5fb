// Shares several kinds of capacity among a tree of weighted tenants, by dominant resource fairness.

pub module

import ./core/amounts
import ./core/share
import ./core/tree { Overpromised, Tree, root }

// A quantity of one resource, in a unit that you choose. It can't be negative.
pub type Amount = amounts.Amount

// A tenant with twice its sibling's weight is entitled to twice the dominant share. It's at
// least 1.
pub type Weight = share.Weight

// Why a call was refused. A call that's refused changes nothing.
pub type Refusal<Resource: Key + Copy + Owned> =
  | unknown_resource(Resource)
  | repeated_resource(Resource)
  | unknown_tenant
  | tenant_exists
  | minimums_cannot_be_met(Resource)

pub Refusal<Resource: Key + Copy + Owned + Shown> is Shown {
  fn text(self) -> Text {
    match self {
      :unknown_resource(resource) => "there's no resource called {resource}"
      :repeated_resource(resource) => "{resource} is listed twice"
      :unknown_tenant => "there's no such tenant"
      :tenant_exists => "that tenant has been added already"
      :minimums_cannot_be_met(resource) => "the minimums for {resource} can't all be met"
    }
  }
}

pub type Scheduler<Tenant: Key + Copy + Owned, Resource: Key + Copy + Owned> {
  // Each resource's position in a list of amounts, which is also its position here.
  resources: Map<Resource, Size>,
  tenants: Map<Tenant, Size>,
  tree: Tree,
}

pub fn Scheduler.new(capacity: [(Resource, Amount)]) -> Scheduler<Tenant, Resource>
    fails Refusal<Resource> {
  var resources = Map<Resource, Size>()
  for at, (resource, _) in capacity {
    if resources.put(resource, at) is not none { fail :repeated_resource(resource) }
  }

  Scheduler { resources, tenants: Map(), tree: Tree.new(capacity.map(((_, amount)) => amount)) }
}

// Adds a tenant under `parent`, or at the top level. Its minimum is carved out of its parent's, or
// out of the capacity, and is 0 for any resource that isn't listed.
pub fn Scheduler.add_tenant(
  edit self,
  take tenant: Tenant,
  parent: Tenant? = none,
  weight: Weight = 1,
  minimum: [(Resource, Amount)] = [],
) fails Refusal<Resource> {
  if @tenants.has(tenant) { fail :tenant_exists }
  above = if parent is some(group) { @node_of(group) } else { root }
  node = @tree.add(above, weight, @amounts_of(minimum)) catch Overpromised { resource } {
    fail :minimums_cannot_be_met(@resources.key_at(resource))
  }

  @tenants.put(tenant, node)
}

fn Scheduler.node_of(self, tenant: Tenant) -> Size fails Refusal<Resource> {
  @tenants.get(tenant) else fail :unknown_tenant
}

fn Scheduler.position_of(self, resource: Resource) -> Size fails Refusal<Resource> {
  @resources.get(resource) else fail :unknown_resource(resource)
}

fn Scheduler.amounts_of(self, listed: [(Resource, Amount)]) -> List<Amount>
    fails Refusal<Resource> {
  var found = List<Amount?>.filled(@resources.size, none)
  for (resource, amount) in listed {
    edit slot = found[@position_of(resource)]
    if slot is not none { fail :repeated_resource(resource) }
    slot = amount
  }

  found.map(amount => amount else 0)
}
