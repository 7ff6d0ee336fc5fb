// Drives a scheduler with random tenants and work, and checks all that it does against the model.
import fairshare { Amount, Outcome, Scheduler, Weight }
import random
import ./model { Job, Model, Tenant }

const notice = 30s

type Run {
  rng: random.Rng,
  scheduler: Scheduler<Int, Int, Int>,
  model: Model,
  next_id: Int = 0,
  now: Moment = Moment.epoch(),
}

fn named(amounts: [Int]) -> List<(Int, Amount)> {
  List.filled_by(amounts.size, r => (r, Amount(amounts[r])))
}

fn Run.new(seed: u64) -> Run {
  var rng = random.new(seed)
  capacity = List.filled_by(1 + rng.below(3), _ => rng.below(25))
  Run { rng, scheduler: Scheduler.new(named(capacity), notice), model: Model { capacity } }
}

fn Run.random_minimum(edit self, parent: Int?) -> List<Int> {
  whole = if parent is some(group) { @model.tenants[group].minimum } else { @model.capacity }
  has_minimum = @rng.below(4) > 0
  whole.map(amount => if has_minimum { @rng.below(amount * 2 / 3 + 1) } else { 0 })
}

fn Run.add_tenant(edit self) {
  id = @model.tenants.size
  parent: Int? = if id > 0 and @rng.below(2) == 0 { @rng.below(id) } else { none }
  tenant = Tenant { parent, weight: 1 + @rng.below(5), minimum: @random_minimum(parent) }
  changed = Model { ..@model, tenants: @model.tenants + [tenant] }
  has_work = (@model.waiting + @model.granted).any(job => job.tenant == parent)

  @scheduler.add_tenant(id, parent, Weight(tenant.weight), named(tenant.minimum)) catch refusal {
    expect if has_work { refusal is :tenant_has_requests } else { not changed.can_meet_minimums() }
    return
  }

  expect changed.can_meet_minimums() and not has_work
  @model = changed
}

fn Run.change_tenant(edit self) {
  id = @rng.below(@model.tenants.size)
  @model.tenants[id].weight = 1 + @rng.below(5)
  @scheduler.set_weight(id, Weight(@model.tenants[id].weight))

  var changed = copy @model
  changed.tenants[id].minimum = @random_minimum(changed.tenants[id].parent)
  @scheduler.set_minimum(id, named(changed.tenants[id].minimum)) catch _ {
    expect not changed.can_meet_minimums()
    return
  }

  expect changed.can_meet_minimums()
  @model = changed
}

fn Run.change_capacity(edit self) {
  r = @rng.below(@model.capacity.size)
  var changed = copy @model
  changed.capacity[r] = @rng.below(25)
  is_allowed = changed.can_meet_minimums() and changed.free(r) >= 0
  @scheduler.set_capacity(r, Amount(changed.capacity[r])) catch _ {
    expect not is_allowed
    return
  }

  expect is_allowed
  @model = changed
}

fn Run.submit(edit self) {
  leaves = List.filled_by(@model.tenants.size, t => t).filter(t => @model.members(t).is_empty())
  tenant = @rng.choice(leaves) else return

  // Bursts of work let a tenant borrow, and small requests are the likeliest to be claims.
  divisor = 1 + @rng.below(8)
  for _ in 0..=@rng.below(4) {
    demand = @model.capacity.map(whole => @rng.below(whole.ceil_div(divisor) + 1))
    @scheduler.submit(@next_id, tenant, named(demand))
    @model.waiting.push(Job { id: @next_id, tenant, demand })
    @next_id += 1
  }
}

// Releases or withdraws a recent request, which may be over already.
fn Run.finish(edit self) {
  id = @next_id - @rng.below(20)
  expect @scheduler.release(id) == @model.granted.any(job => job.id == id)
  expect @scheduler.withdraw(id) == @model.waiting.any(job => job.id == id)
  @model.granted.retain(job => job.id != id)
  @model.waiting.retain(job => job.id != id)
}

fn Run.schedule(edit self) -> Outcome<Int> {
  before = copy @model
  var revoked = List<Job>()
  outcome = @scheduler.schedule(@now)
  for event in outcome.events {
    match event {
      :granted(id) => @check_grant(id)
      :noticed(id, deadline) => {
        expect @grant(id).deadline is none and deadline == @now + notice
        @grant(id).deadline = deadline
      }
      :spared(id) => {
        expect @grant(id).deadline is not none
        @grant(id).deadline = none
      }
      :revoked(id) => {
        expect @is_due(@grant(id))
        revoked.push(@grant(id))
        @model.granted.retain(job => job.id != id)
      }
    }
  }

  expect before.may_preempt(revoked)
  expect @model.may_preempt(@model.granted.filter(job => job.deadline is not none))
  expect @model.next_grant() is none and not @model.granted.any(job => @is_due(job))
  expect outcome.next_deadline == @model.granted.filter_map(job => job.deadline).min()
  expect outcome.blocked.all(id => @model.claims().any(job => job.id == id))
  expect Set.of(outcome.blocked).size == outcome.blocked.size

  // Asking again changes nothing, or a caller who polls could put a claim off for ever.
  expect @scheduler.schedule(@now).events == []
  outcome
}

fn Run.check_grant(edit self, id: Int) {
  expect not @model.granted.any(job => @is_due(job))
  job = @model.next_grant() else panic("request {id} was granted when nothing was eligible")
  expect id == job.id
  @model.waiting.retain(other => other.id != id)
  @model.granted.push(job)
}

fn Run.grant(self, id: Int) -> edit Job {
  @model.granted.first_where(job => job.id == id) else panic("request {id} isn't granted")
}

fn Run.is_due(self, job: Job) -> Bool { job.deadline is some(deadline) and deadline <= @now }

// Leaves the scheduler alone until it has no deadlines. Each claim is then served, or said to be
// blocked, or is behind one that is.
fn Run.settle(edit self) {
  for _ in 0..10 {
    outcome = @schedule()
    if outcome.next_deadline is some(deadline) {
      @now = deadline
    } else {
      expect @model.claims().is_empty() == outcome.blocked.is_empty()
      @check_blocked(outcome.blocked)
      return
    }
  }

  panic("the notices never end")
}

// A claim is blocked only if no choice of grants would make room for it.
fn Run.check_blocked(self, ids: [Int]) {
  blocked = @model.waiting.filter(job => ids.has(job.id))
  for job in blocked {
    own_groups = @model.upward(job.tenant).filter(group => {
      @model.is_claim_below(job, group)
        and blocked.all(other => @model.upward(other.tenant).has(group))
    })

    short = @model.resources().filter(r => job.demand[r] > @model.free(r))
    useful = @model.granted.filter(grant => short.any(r => grant.demand[r] > 0))
    expect not @model.can_make_room(job, own_groups, [], useful)
  }
}

fn Run.check_totals(self) {
  for r in @model.resources() {
    expect @scheduler.free(r) == @model.free(r)
    for tenant in 0..@model.tenants.size {
      expect @scheduler.held(tenant, r) == @model.held(tenant, r)
    }
  }
}

test "the scheduler keeps the rules of the model" (seed: u64) {
  set_time_limit(120s)
  check_run(seed)
}

fn check_run(seed: u64) {
  var run = Run.new(seed)
  for _ in 0..2 + run.rng.below(8) { run.add_tenant() }
  for _ in 0..80 {
    match run.rng.below(22) {
      0 => run.add_tenant()
      1..=6 => run.submit()
      7..=12 => run.finish()
      // Now and then, the clock goes back.
      13..=15 => run.now += (run.rng.below(6) - 1) * 10s
      16 => run.change_tenant()
      17 => run.change_capacity()
      else => _ = run.schedule()
    }
  }

  run.settle()
  run.check_totals()
}
