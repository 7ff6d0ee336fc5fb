// Drives a scheduler with random tenants and work, and checks all that it does against the model.
import fairshare { Amount, Scheduler, Weight }
import random
import ./model { Job, Model, Tenant }

type Run { rng: random.Rng, scheduler: Scheduler<Int, Int, Int>, model: Model, next_id: Int = 0 }

fn named(amounts: [Int]) -> List<(Int, Amount)> {
  List.filled_by(amounts.size, r => (r, Amount(amounts[r])))
}

fn Run.new(seed: u64) -> Run {
  var rng = random.new(seed)
  capacity = List.filled_by(1 + rng.below(3), _ => rng.below(25))
  Run { rng, scheduler: Scheduler.new(named(capacity), 30s), model: Model { capacity } }
}

fn Run.add_tenant(edit self) {
  id = @model.tenants.size
  parent: Int? = if id > 0 and @rng.below(2) == 0 { @rng.below(id) } else { none }
  whole = if parent is some(group) { @model.tenants[group].minimum } else { @model.capacity }
  has_minimum = @rng.below(4) > 0
  minimum = whole.map(amount => if has_minimum { @rng.below(amount * 2 / 3 + 1) } else { 0 })
  weight = 1 + @rng.below(5)
  siblings = @model.members(parent).map(member => @model.tenants[member])
  can_be_met = @model.resources().all(r => siblings.sum(t => t.minimum[r]) + minimum[r] <= whole[r])
  has_work = (@model.waiting + @model.granted).any(job => job.tenant == parent)

  @scheduler.add_tenant(id, parent, Weight(weight), named(minimum)) catch refusal {
    expect if has_work { refusal is :tenant_has_requests } else { not can_be_met }
    return
  }

  expect can_be_met and not has_work
  @model.tenants.push(Tenant { parent, weight, minimum })
}

fn Run.submit(edit self) {
  leaves = List.filled_by(@model.tenants.size, t => t).filter(t => @model.members(t).is_empty())
  tenant = @rng.choice(leaves) else return

  // Bursts of work let a tenant borrow, and small requests are the likeliest to be claims.
  divisor = 1 + @rng.below(8)
  for _ in 0..=@rng.below(4) {
    demand = @model.capacity.map(whole => @rng.below(whole.ceil_div(divisor) + 1))
    @scheduler.submit(@next_id, tenant, named(demand))
    @model.waiting.push(Job { id: @next_id, tenant, demand })
    @next_id += 1
  }
}

// Releases or withdraws a recent request, which may be over already.
fn Run.finish(edit self) {
  id = @next_id - @rng.below(20)
  expect @scheduler.release(id) == @model.granted.any(job => job.id == id)
  expect @scheduler.withdraw(id) == @model.waiting.any(job => job.id == id)
  @model.granted.retain(job => job.id != id)
  @model.waiting.retain(job => job.id != id)
}

fn Run.schedule(edit self) {
  for event in @scheduler.schedule(Moment.epoch()).events {
    match event {
      :granted(id) => @check_grant(id)
      :noticed(_, _) | :spared(_) => {}
      :revoked(id) => panic("request {id} was revoked, though no time has passed")
    }
  }

  expect @model.next_grant() is none
}

fn Run.check_grant(edit self, id: Int) {
  job = @model.next_grant() else panic("request {id} was granted when nothing was eligible")
  expect id == job.id
  @model.waiting.retain(other => other.id != id)
  @model.granted.push(job)
}

fn Run.check_totals(self) {
  for r in @model.resources() {
    expect @scheduler.free(r) == @model.free(r)
    for tenant in 0..@model.tenants.size {
      expect @scheduler.held(tenant, r) == @model.held(tenant, r)
    }
  }
}

test "the scheduler keeps the rules of the model" (seed: u64) {
  set_time_limit(120s)
  var run = Run.new(seed)
  for _ in 0..2 + run.rng.below(8) { run.add_tenant() }
  for _ in 0..60 {
    match run.rng.below(20) {
      0 => run.add_tenant()
      1..=6 => run.submit()
      7..=12 => run.finish()
      else => run.schedule()
    }
  }

  run.check_totals()
}
