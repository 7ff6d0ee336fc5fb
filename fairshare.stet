// Shares several kinds of capacity among a tree of weighted tenants, by dominant resource fairness.

pub module

import ./core/amounts
import ./core/ledger { Ledger }
import ./core/queue { Queue }
import ./core/share
import ./core/tree { Overpromised, Tree, root }
import ./core/usage { Work }

// A quantity of one resource, in a unit that you choose. It can't be negative.
pub type Amount = amounts.Amount

// A tenant with twice its sibling's weight is entitled to twice the dominant share. It's at
// least 1.
pub type Weight = share.Weight

// Why a call was refused. A call that's refused changes nothing.
pub type Refusal<Resource: Key + Copy + Owned> =
  | unknown_resource(Resource)
  | repeated_resource(Resource)
  | unknown_tenant
  | tenant_exists
  | minimums_cannot_be_met(Resource)
  // A tenant has either members or requests, since a group's own work would have no weight.
  | tenant_has_members
  | tenant_has_requests
  | request_exists
  | larger_than_capacity(Resource)

pub Refusal<Resource: Key + Copy + Owned + Shown> is Shown {
  fn text(self) -> Text {
    match self {
      :unknown_resource(resource) => "there's no resource called {resource}"
      :repeated_resource(resource) => "{resource} is listed twice"
      :unknown_tenant => "there's no such tenant"
      :tenant_exists => "that tenant has been added already"
      :minimums_cannot_be_met(resource) => "the minimums for {resource} can't all be met"
      :tenant_has_members => "a tenant with members can't make requests itself"
      :tenant_has_requests => "a tenant with requests or grants can't be given members"
      :request_exists => "that request is already waiting or granted"
      :larger_than_capacity(resource) => "the request needs more {resource} than there is"
    }
  }
}

pub type Event<Request: Key + Copy + Owned> = | granted(Request)

pub type Status = waiting | granted

// Tenants, resources and requests can be named by any type that can be a Map's key.
pub type Scheduler<Tenant: Key + Copy + Owned, Resource: Key + Copy + Owned, Request: Key + Copy + Owned> {
  // Each resource's position in a list of amounts, which is also its position here.
  resources: Map<Resource, Size>,
  tenants: Map<Tenant, Size> = Map(),
  tree: Tree,
  ledger: Ledger<Request>,
  waiting: Map<Request, Work> = Map(),
  submitted: Size = 0,
}
  // No resource is ever overcommitted.
  claim @ledger.is_within(@tree.capacity())

pub fn Scheduler.new(capacity: [(Resource, Amount)]) -> Scheduler<Tenant, Resource, Request>
    fails Refusal<Resource> {
  var resources = Map<Resource, Size>()
  for at, (resource, _) in capacity {
    if resources.put(resource, at) is not none { fail :repeated_resource(resource) }
  }

  Scheduler {
    resources,
    tree: Tree.new(capacity.map(((_, amount)) => amount)),
    ledger: Ledger.new(capacity.size),
  }
}

// Adds a tenant under `parent`, or at the top level. Its minimum is carved out of its parent's, or
// out of the capacity, and is 0 for any resource that isn't listed.
pub fn Scheduler.add_tenant(
  edit self,
  take tenant: Tenant,
  parent: Tenant? = none,
  weight: Weight = 1,
  minimum: [(Resource, Amount)] = [],
) fails Refusal<Resource> {
  if @tenants.has(tenant) { fail :tenant_exists }
  above = if parent is some(group) { @node_of(group) } else { root }
  if @has_own_work(above) { fail :tenant_has_requests }
  node = @tree.add(above, weight, @amounts_of(minimum)) catch Overpromised { resource } {
    fail :minimums_cannot_be_met(@resources.key_at(resource))
  }

  @tenants.put(tenant, node)
  @ledger.add_node()
}

// Queues a request, which is granted whole or not at all, by a later call of `schedule`.
pub fn Scheduler.submit(
  edit self,
  take request: Request,
  tenant: Tenant,
  demand: [(Resource, Amount)],
) fails Refusal<Resource> {
  if @status(request) is not none { fail :request_exists }
  node = @tree.nodes[@node_of(tenant)]
  if not node.children.is_empty() { fail :tenant_has_members }
  work = Work { serial: @submitted, lineage: node.lineage, demand: @amounts_of(demand) }
  for r, amount in work.demand {
    if amount > @tree.capacity()[r] { fail :larger_than_capacity(@resources.key_at(r)) }
  }

  @waiting.put(request, work)
  @submitted += 1
}

// Drops a request that's waiting. Returns false if it isn't waiting, as when it has been granted.
pub fn Scheduler.withdraw(edit self, request: Request) -> Bool {
  @waiting.swap_remove(request) is not none
}

// Gives a grant back. Returns false if it isn't held.
pub fn Scheduler.release(edit self, request: Request) -> Bool { @ledger.release(request) }

// Grants all that can be granted, and returns what happened, in order.
pub fn Scheduler.schedule(edit self) -> List<Event<Request>> {
  var events = List<Event<Request>>()
  requests = @waiting.keys()
  works = @waiting.values()
  var queue = Queue.new(@tree, works, @ledger.held)
  while queue.next(@ledger.held) is some(turn) {
    at = turn.at
    if @ledger.grant(requests[at], works[at], @tree.capacity()) {
      queue.serve(turn, @ledger.held)
      @waiting.swap_remove(requests[at])
      events.push(:granted(requests[at]))
    }
  }

  events
}

// Returns none for a request that was never made, or is over.
pub fn Scheduler.status(self, request: Request) -> Status? {
  if @ledger.grants.has(request) {
    :granted
  } else if @waiting.has(request) {
    :waiting
  } else {
    none
  }
}

// How much a tenant holds, together with its members.
pub fn Scheduler.held(self, tenant: Tenant, resource: Resource) -> Amount fails Refusal<Resource> {
  @ledger.held[@node_of(tenant)][@position_of(resource)]
}

// How much nobody holds.
pub fn Scheduler.free(self, resource: Resource) -> Amount fails Refusal<Resource> {
  r = @position_of(resource)
  @tree.capacity()[r] - @ledger.held[root][r]
}

fn Scheduler.has_own_work(self, node: Size) -> Bool {
  @tree.nodes[node].children.is_empty()
    and (@waiting.any((_, work) => work.lineage.last() == node)
      or @ledger.grants.any((_, grant) => grant.work.lineage.last() == node))
}

fn Scheduler.node_of(self, tenant: Tenant) -> Size fails Refusal<Resource> {
  @tenants.get(tenant) else fail :unknown_tenant
}

fn Scheduler.position_of(self, resource: Resource) -> Size fails Refusal<Resource> {
  @resources.get(resource) else fail :unknown_resource(resource)
}

fn Scheduler.amounts_of(self, listed: [(Resource, Amount)]) -> List<Amount>
    fails Refusal<Resource> {
  var found = List<Amount?>.filled(@resources.size, none)
  for (resource, amount) in listed {
    edit slot = found[@position_of(resource)]
    if slot is not none { fail :repeated_resource(resource) }
    slot = amount
  }

  found.map(amount => amount else 0)
}
