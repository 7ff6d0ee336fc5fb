// Shares several kinds of capacity among a tree of weighted tenants, by dominant resource fairness.

pub module

part rules, steps, proofs/steps

import ./core/amounts
import ./core/backlog { Backlog }
import ./core/claims
import ./core/ledger { GivenNotice, Grant, Ledger }
import ./core/minimums
import ./core/order
import ./core/preemption/memory { Decision, Memory }
import ./core/preemption/plan { Brief, Victim }
import ./core/preemption/rehearsal { are_claims }
import ./core/preemption/settlement { Settlement, settle }
import ./core/preemption/view { View }
import ./core/queue { Queue }
import ./core/reservations { Reservations, Wait }
import ./core/share
import ./core/tree { Overpromised, Tree, root }
import ./core/usage { Work }

// A quantity of one resource, in a unit that you choose. It can't be negative.
pub type Amount = amounts.Amount

// A tenant with twice its sibling's weight is entitled to twice the dominant share. It's at
// least 1.
pub type Weight = share.Weight

// How long a tenant is warned before a grant is taken back.
pub type Notice = Duration where it >= 0s

// Asks for room to be gathered for a request that keeps being passed over, as in
// `Reserve { patience: 1m, term: 10m }`.
pub type Reserve = reservations.Reserve

// How long a request waits before room may be reserved for it. It can't be negative.
pub type Patience = reservations.Patience

// How long a reservation stands, if its request isn't granted. It's above 0.
pub type Term = reservations.Term

// Why a call was refused. A call that's refused changes nothing.
pub type Refusal<Resource: Key + Copy + Owned> =
  | unknown_resource(Resource)
  | repeated_resource(Resource)
  | unknown_tenant
  | tenant_exists
  | minimums_cannot_be_met(Resource)
  // A tenant has either members or requests, since a group's own work would have no weight.
  | tenant_has_members
  | tenant_has_requests
  | request_exists
  | larger_than_capacity(Resource)
  | capacity_in_use(Resource)

pub Refusal<Resource: Key + Copy + Owned + Shown> is Shown {
  fn text(self) -> Text {
    match self {
      :unknown_resource(resource) => "there's no resource called {resource}"
      :repeated_resource(resource) => "{resource} is listed twice"
      :unknown_tenant => "there's no such tenant"
      :tenant_exists => "that tenant has been added already"
      :minimums_cannot_be_met(resource) => "the minimums for {resource} can't all be met"
      :tenant_has_members => "a tenant with members can't make requests itself"
      :tenant_has_requests => "a tenant with requests or grants can't be given members"
      :request_exists => "that request is already waiting or granted"
      :larger_than_capacity(resource) => "the request needs more {resource} than there is"
      :capacity_in_use(resource) => "more {resource} than that is held by grants"
    }
  }
}

pub type Event<Request: Key + Copy + Owned> =
  | granted(Request)
  // The grant will be revoked at this deadline, unless it's released or spared first.
  | noticed(Request, Moment)
  // The notice is canceled, and the grant goes on.
  | spared(Request)
  // The grant is over, and later events may hand its capacity to others. It isn't queued again.
  | revoked(Request)
  // Room is gathered for this waiting request until then, unless it's granted or withdrawn first.
  | reserved(Request, Moment)
  // The reservation is over. The request keeps its place in the queue, and its wait starts again.
  | lapsed(Request)

// What one call of `schedule` did.
pub data Outcome<Request: Key + Copy + Owned> {
  // Act on these in order.
  events: List<Event<Request>>,
  // When to call `schedule` again, if nothing else changes first.
  next_deadline: Moment?,
  // Claims that no room was found for among the grants that may be taken. They shut others out
  // until enough is released, or they're withdrawn.
  blocked: List<Request>,
}

// A request that's `reserved` is still waiting, with a reservation until that time.
pub type Status = waiting | granted | under_notice(Moment) | reserved(Moment)

// Tenants, resources and requests can be named by any type that can be a Map's key.
pub type Scheduler<Tenant: Key + Copy + Owned, Resource: Key + Copy + Owned, Request: Key + Copy + Owned> {
  // Each resource's position in a list of amounts, which is also its position here.
  resources: Map<Resource, Size>,
  tenants: Map<Tenant, Size> = Map(),
  tree: Tree,
  ledger: Ledger<Request>,
  waiting: Map<Request, Work> = Map(),
  reservations: Reservations<Request> = Reservations.empty(),
  submitted: Size = 0,
  // The length of the next notice. Those that are running have their own.
  notice: Notice,
  search_limit: Size,
  memory: Memory<Request> = Memory.empty(),
}
  claim every _, node in @tenants { node != root }
  claim @resources.size == @tree.resource_count and usage.covers(@ledger.held, @tree)
  // No two names share a position.
  claim every at, entry in @resources.entry_list() { entry.value == at }
  claim @tenants.size == @tree.nodes.size - 1
    and every at, entry in @tenants.entry_list() { entry.value == at + 1 }
  // A name keeps its position for good.
  claim every pub method {
    identical(@resources, old @resources)
      and every name, node in old @tenants { @tenants.get(name) == node }
  }
  // Only tenants with no members have work.
  claim every _, work in @waiting { work.is_in(@tree) }
  claim every _, grant in @ledger.grants { grant.work.is_in(@tree) }
  // No resource is ever overcommitted.
  claim @ledger.is_within(@tree.capacity())
  // Grants and notices change only in these two calls.
  claim every pub method except [schedule, release] {
    identical(@ledger.grants, old @ledger.grants)
  }
  // What's waiting changes only in these three.
  claim every pub method except [submit, withdraw, schedule] { identical(@waiting, old @waiting) }
  claim every pub method except [submit, withdraw, schedule] {
    identical(@reservations, old @reservations)
  }
  claim every pub method except [set_notice] { @notice == old @notice }
  // Weights, minimums and capacities change only when the caller sets them.
  claim every pub method except [add_tenant, set_weight, set_minimum, set_capacity] {
    identical(@tree, old @tree)
  }
  // The last plan is never relied on after a change that could matter to it.
  claim every pub method except [schedule, set_notice] {
    if @memory.is_unchanged { identical(self, old self) }
  }
  // A refused call changes nothing.
  claim every pub method {
    if fails { identical(self, old self) }
  }
  // Serial numbers are given out in order, so they say which work is older.
  claim every _, work in @waiting { work.serial < @submitted }
  // No deadline is forgotten.
  claim every request, grant in @ledger.grants {
    grant.notice is none or @memory.victims.has(request)
  }
  // A name stands for one request at a time.
  claim every request, _ in @waiting { not @ledger.grants.has(request) }
  // A patience or a reservation never outlasts its request's time in the queue.
  claim every request, _ in @reservations.waits { @waiting.has(request) }

// If the first choice of grants to preempt doesn't make room for a claim, other combinations are
// tried. `search_limit` is how many more looks at a grant that may take, for all claims together.
// Only grants that could give something that the claim is short of are counted. Whatever the limit,
// one last attempt takes the largest grants first. It also bounds the tries for a claim on a
// sibling whose room would go to someone else.
pub fn Scheduler.new(
  capacity: [(Resource, Amount)],
  notice: Notice,
  search_limit: Size = 100_000,
) -> Scheduler<Tenant, Resource, Request> fails Refusal<Resource> {
  claim if succeeds {
    result.notice() == notice and result.search_limit == search_limit
  }

  claim if succeeds { result.lists(capacity, result.tree.capacity()) }

  var resources = Map<Resource, Size>()
  for at, (resource, _) in capacity {
    invariant resources.size == at and every i, entry in resources.entry_list() {
      entry.key == capacity[i].0 and entry.value == i
    }

    if resources.put(resource, at) is not none { fail :repeated_resource(resource) }
  }

  Scheduler {
    resources,
    tree: Tree.new(capacity.map(((_, amount)) => amount)),
    ledger: Ledger.new(capacity.size),
    notice,
    search_limit,
  }
}

// Adds a tenant under `parent`, or at the top level. Its minimum is carved out of its parent's, or
// out of the capacity, and is 0 for any resource that isn't listed.
pub fn Scheduler.add_tenant(
  edit self,
  take tenant: Tenant,
  parent: Tenant? = none,
  weight: Weight = 1,
  minimum: [(Resource, Amount)] = [],
) fails Refusal<Resource> {
  claim if succeeds {
    node = @tree.nodes[@tenants[old tenant]]
    node.parent == (if parent is some(group) { (old @tenants)[group] } else { root })
      and node.weight == weight
      and @lists(minimum, node.minimum)
  }

  claim @has_same_terms_as(old self, apart_from: none)

  if @tenants.has(tenant) { fail :tenant_exists }
  above = if parent is some(group) { @node_of(group) } else { root }
  if @has_own_work(above) { fail :tenant_has_requests }
  node = @tree.add(above, weight, @amounts_of(minimum)) catch Overpromised { resource } {
    fail :minimums_cannot_be_met(@resources.key_at(resource))
  }

  @tenants.put(tenant, node)
  @ledger.add_node()
  @memory.note(:tenant_added)
}

// Affects the order of later grants. Nothing is preempted for it.
pub fn Scheduler.set_weight(edit self, tenant: Tenant, weight: Weight) fails Refusal<Resource> {
  claim if @tenants.get(tenant) is some(node) {
    succeeds and @tree.nodes[node].weight == weight
  } else {
    fails
  }

  claim @has_same_terms_as(old self, apart_from: @tenants.get(tenant))

  @tree.set_weight(@node_of(tenant), weight)
  @memory.note(:weight_set)
}

// Replaces a tenant's whole minimum. It has to cover its members' and fit beside its siblings'.
pub fn Scheduler.set_minimum(edit self, tenant: Tenant, minimum: [(Resource, Amount)])
    fails Refusal<Resource> {
  claim if succeeds { @lists(minimum, @tree.nodes[@tenants[tenant]].minimum) }
  claim @has_same_terms_as(old self, apart_from: @tenants.get(tenant))

  @tree.set_minimum(@node_of(tenant), @amounts_of(minimum)) catch Overpromised { resource } {
    fail :minimums_cannot_be_met(@resources.key_at(resource))
  }

  @memory.note(:minimum_set)
}

// Changes the capacity of one resource. It has to cover the minimums, and all that's held.
pub fn Scheduler.set_capacity(edit self, resource: Resource, amount: Amount)
    fails Refusal<Resource> {
  claim if succeeds {
    @tree.capacity() == (old @tree).capacity().with_item_at(@resources[resource], amount)
  }

  claim @has_same_terms_as(old self, apart_from: root)

  r = @position_of(resource)
  if amount < @ledger.held[root][r] { fail :capacity_in_use(resource) }
  var capacity = copy @tree.capacity()
  capacity[r] = amount
  @tree.set_minimum(root, capacity) catch _ { fail :minimums_cannot_be_met(resource) }
  @memory.note(:capacity_set)
}

// Sets the notice that's given from now on. Those that are running keep their deadlines.
pub fn Scheduler.set_notice(edit self, notice: Notice) {
  claim @notice() == notice
  claim identical(self, Scheduler { ..old self, notice })
  claim every request: Request { @status(request) == (old self).status(request) }

  @notice = notice
}

// Queues a request, which is granted whole or not at all, by a later call of `schedule`. Without
// `reserve`, one that isn't a claim may be passed over for ever.
pub fn Scheduler.submit(
  edit self,
  take request: Request,
  tenant: Tenant,
  demand: [(Resource, Amount)],
  reserve: Reserve? = none,
) fails Refusal<Resource> {
  claim (fails :request_exists) == ((old self).status(old request) is not none)
  claim if succeeds { @status(old request) == :waiting }
  claim if succeeds {
    work = @waiting[old request]
    work.serial == old @submitted
      and work.lineage.last() == @tenants[tenant]
      and @lists(demand, work.demand)
  }

  claim if succeeds {
    @reservations.waits.get(old request) == reserve.map(asked => Wait { reserve: asked })
  }

  claim @has_same_waits_as(old self, apart_from: old request)
  claim every other: Request {
    other == old request or @status(other) == (old self).status(other)
  }

  if @status(request) is not none { fail :request_exists }
  node = @tree.nodes[@node_of(tenant)]
  if not node.children.is_empty() { fail :tenant_has_members }
  work = Work { serial: @submitted, lineage: node.lineage, demand: @amounts_of(demand) }
  for r, amount in work.demand {
    if amount > @tree.capacity()[r] { fail :larger_than_capacity(@resources.key_at(r)) }
  }

  if reserve is some(asked) { @reservations.add(request, asked) }
  @waiting.put(request, work)
  @submitted += 1
  @memory.note(:submitted)
}

// Drops a request that's waiting, and any reservation that it has. Returns false if it isn't
// waiting, as when it has been granted.
pub fn Scheduler.withdraw(edit self, request: Request) -> Bool {
  claim result == ((old self).status(request) is some(:waiting | :reserved(_)))
  claim if result { @status(request) is none } else { identical(self, old self) }
  claim @has_same_waits_as(old self, apart_from: request)
  claim every other: Request {
    other == request or @status(other) == (old self).status(other)
  }

  work = @waiting.swap_remove(request) else return false
  @reservations.remove(request)
  @memory.note(:withdrawn(request, work))
  true
}

// Gives a grant back. Returns false if it isn't held, as when it has been revoked. A job that obeys
// its notice can be released and submitted again, like one that's revoked.
pub fn Scheduler.release(edit self, request: Request) -> Bool {
  claim result == (old @ledger.grants).has(request) and not @ledger.grants.has(request)
  claim every other: Request {
    other == request or @ledger.grants.get(other) == (old @ledger.grants).get(other)
  }

  grant = @ledger.grants.get(request) else return false
  @memory.note(:released(request, grant))
  @ledger.release(request)
}

// Revokes the grants whose deadlines have come, lapses a reservation that's over, grants all that
// can be granted, and gives notice to make room for the claims that are left. Call it after any
// change, and at each deadline.
// `now` is believed, so a notice that's given with a stale time ends that much sooner.
pub fn Scheduler.schedule(edit self, now: Moment) -> Outcome<Request> {
  // Every grant goes through `Scheduler.grant`, which requires that it's that request's turn.
  claim never uses Ledger.grant except [Scheduler.grant]

  // A request is left waiting only if it doesn't fit, a claim shuts it out, or it isn't a claim and
  // would take reserved room.
  claim @has_nothing_eligible()

  // So reserved room never keeps out a request that's still a claim at its turn.
  claim every _, work in @waiting {
    if claims.is_claim_below(work, root, @ledger.held, @tree) and @lets_in(work) {
      not claims.is_within(work, root, @ledger.held, @tree)
    }
  }

  // Every reservation goes through `Scheduler.reserve`, which requires that it's called for.
  claim never uses Reservations.begin except [Scheduler.reserve]
  claim @reserves_only_overdue(old self, now)
  claim every request, _ in @waiting {
    @reservations.waits.get(request) == (old self).wait_after_call(request, now)
  }

  // A reservation lapses just when it has to, and then none is left to keep anyone out.
  claim if (old self).must_lapse(now) {
    @reservations.standing is none
  } else {
    @keeps_reservation_of(old self)
  }

  // Until then, room that has been gathered is lost only if a claim is waiting.
  claim (old self).must_lapse(now) or (old self).has_claim_below(root) or @keeps_room_of(old self)

  // After a lapse, none begins until a call has granted something with no claim left waiting, nor
  // in that call.
  claim if (old self).must_lapse(now) or old @reservations.is_paused {
    @reservations.standing is none and (@reservations.is_paused or @has_gone_past_claims(old self))
  }

  // The events tell each request's whole story, in order.
  claim every request: Request {
    follow((old self).status(request), result.events, request) == :knows(@status(request))
  }

  // A caller who acts on them in order never starts work in room that isn't free yet.
  claim revocations_come_first(result.events)

  // A revocation leaves minimums whole in the resource that it's for, apart from a group's that has
  // a claim from inside it granted in this same call.
  claim (old self).takes_only_what_was_borrowed(revocations(result.events), @waiting)

  // With that same exception, the only way to go under a minimum is to lose a grant that uses
  // another resource too.
  claim (old self).minimums_survive(result.events, @waiting)

  // So whatever others want, a tenant with no members loses nothing else within its minimum.
  claim every node, row in old @ledger.held {
    every r, was in row {
      if @tree.nodes[node].children.is_empty()
          and not (old self).loses_mixed_grant(node, r, revocations(result.events)) {
        was - revoked_from(node, r, old @ledger.grants, result.events)
          >= min(was, @tree.minimum_of(node, r))
      }
    }
  }

  // Nor does it lose a grant while it's within its minimum in all that the grant uses.
  claim (old self).takes_only_beyond_minimums(revocations(result.events))

  // Nothing is revoked or left under notice unless a claim is waiting.
  claim (old self).has_claim_below(root) or revocations(result.events).is_empty()
  claim @has_claim_below(root)
    or every request: Request { @status(request) is not some(:under_notice(_)) }

  // `next_deadline` is the earliest of the notices' deadlines and the reservation's end.
  claim every request: Request {
    if @status(request) is some(:under_notice(deadline) | :reserved(deadline)) {
      result.next_deadline is some(next) and next <= deadline
    }
  }

  claim if result.next_deadline is some(next) {
    (@reservations.standing is some(standing) and @status(standing.request) == :reserved(next))
      or any request in @memory.victims { @status(request) == :under_notice(next) }
  }

  claim only_due_are_gone(old @ledger.grants, @ledger.grants, now)
  claim only_due_are_revoked(old @ledger.grants, result.events, now)
  claim new_notices_are_announced(old @ledger.grants, @ledger.grants, result.events, now, @notice)

  // However the notice has been set, no call brings forward a deadline that I've been given.
  claim no_deadline_comes_sooner(old @ledger.grants, @ledger.grants, now)

  var events = List<Event<Request>>(), spared = List<Request>()
  @memory.begin_call(View(@tree, @ledger, @waiting))
  @reservations.start_waits(now)
  settlement = @settle_due_notices(now, edit events, edit spared)
  @lapse_if_due(now, edit events)
  prove every request: Request {
    @reservations.waits.get(request) == (old self).wait_after_call(request, now)
  }

  if @grant_waiting(now, edit events) { @reservations.resume() }
  if not settlement.is_honored(@waiting) {
    panic("a group gave up part of its minimum for a claim that wasn't granted")
  }

  proof honored_means_served(old self, settlement, @waiting)
  proof planned_means_borrowed(old self, settlement.to_revoke, revocations(events), @waiting)
  prove long_notices_stand(old @ledger.grants, @ledger.grants, now, @notice)
  @renew_notices(settlement.to_restart, now, edit events, edit spared)
  proof leaves_keep_minimums(old self, events, @waiting)
  Outcome { events, next_deadline: @next_deadline(), blocked: @memory.blocked() }
}

// Returns none for a request that was never made, or is over.
pub fn Scheduler.status(self, request: Request) -> Status? {
  if @reservations.standing is some(standing) and standing.request == request {
    return :reserved(standing.until)
  }

  if @waiting.has(request) { return :waiting }
  if @deadline_of(request) is some(deadline) { return :under_notice(deadline) }
  if @ledger.grants.has(request) { :granted } else { none }
}

// How much a tenant holds, together with its members.
pub fn Scheduler.held(self, tenant: Tenant, resource: Resource) -> Amount fails Refusal<Resource> {
  claim if @tenants.get(tenant) is some(node) and @resources.get(resource) is some(r) {
    succeeds and result == @granted_under(node, r)
  } else {
    fails
  }

  @ledger.held[@node_of(tenant)][@position_of(resource)]
}

// How much nobody holds.
pub fn Scheduler.free(self, resource: Resource) -> Amount fails Refusal<Resource> {
  claim if @resources.get(resource) is some(r) {
    succeeds and result == @tree.minimum_of(root, r) - @granted_under(root, r)
  } else {
    fails
  }

  r = @position_of(resource)
  @tree.capacity()[r] - @ledger.held[root][r]
}

// The notice that was set last, or else the one that the scheduler was made with.
pub fn Scheduler.notice(self) -> Notice { @notice }

// This borrows the whole scheduler, so a call that edits `memory` makes its View from the fields.
fn Scheduler.view(self) -> View<Request> { View(@tree, @ledger, @waiting) }

fn Scheduler.deadline_of(self, request: Request) -> Moment? {
  grant = try @ledger.grants.get(request)
  grant.notice?.deadline()
}

fn Scheduler.next_deadline(self) -> Moment? {
  claim if result is some(next) {
    (@reservations.standing is some(standing) and @status(standing.request) == :reserved(next))
      or any request in @memory.victims { @status(request) == :under_notice(next) }
  }

  claim every request: Request {
    if @status(request) is some(:under_notice(deadline) | :reserved(deadline)) {
      result is some(next) and next <= deadline
    }
  }

  until = @reservations.standing?.until else return @next_revocation()
  if @next_revocation() is some(deadline) { min(deadline, until) } else { until }
}

// Going through the grants in order is quicker than looking up each victim.
fn Scheduler.next_revocation(self) -> Moment? {
  claim if result is some(next) {
    any request, grant in @ledger.grants {
      @memory.victims.has(request) and grant.notice is some(given) and next == given.deadline()
    }
  }

  claim every _, grant in @ledger.grants {
    if grant.notice is some(given) { result is some(next) and next <= given.deadline() }
  }

  if @memory.victims.is_empty() { return none }
  @ledger.grants.filter_map((_, grant) => grant.notice?.deadline()).min()
}

fn Scheduler.has_own_work(self, node: Size) -> Bool {
  @tree.nodes[node].children.is_empty()
    and (@waiting.any((_, work) => work.lineage.last() == node)
      or @ledger.grants.any((_, grant) => grant.work.lineage.last() == node))
}

fn Scheduler.node_of(self, tenant: Tenant) -> Size fails Refusal<Resource> {
  @tenants.get(tenant) else fail :unknown_tenant
}

fn Scheduler.position_of(self, resource: Resource) -> Size fails Refusal<Resource> {
  @resources.get(resource) else fail :unknown_resource(resource)
}

fn Scheduler.amounts_of(self, listed: [(Resource, Amount)]) -> List<Amount>
    fails Refusal<Resource> {
  claim if succeeds { @lists(listed, result) }

  var found = List<Amount?>.filled(@resources.size, none)
  for done, (resource, amount) in listed {
    invariant every (name, given) in listed[..done] {
      @resources.get(name) is some(r) and found[r] == given
    }

    invariant every r, slot in found {
      slot is none or any (name, _) in listed[..done] { @resources.get(name) == r }
    }

    edit slot = found[@position_of(resource)]
    if slot is not none { fail :repeated_resource(resource) }
    slot = amount
  }

  found.map(amount => amount else 0)
}
