// The five kinds of random run.
//
// old_failures.tests keeps runs by their seeds alone. Adding, removing, reordering or changing a
// draw, here or in harness.tests, silently turns those into other runs. So write a new generator,
// or make a new draw only under a new option that's off by default.
import random
import ./harness { Run, Setup, notices }
import ./model { Job, Tenant }

pub fn random_setup(seed: u64) -> Setup {
  var rng = random.new(~seed)
  limits: List<Size?> = [none, 0, 3, 20]
  Setup {
    notice: notices[rng.below(notices.size)],
    search_limit: limits[rng.below(limits.size)],
    resubmits: rng.below(4) > 0,
  }
}

// Any call may come at any time, among tenants of any shape.
pub fn check_run(seed: u64, setup: Setup) {
  var run = Run.new(seed, setup)
  for _ in 0..2 + run.rng.below(8) { run.add_tenant() }
  for _ in 0..80 {
    match run.rng.below(23) {
      0 => run.add_tenant()
      1..=6 => run.submit()
      7..=12 => run.finish()
      // Now and then, the clock goes back.
      13..=15 => run.now += (run.rng.below(6) - 1) * 10s
      16 => run.change_tenant()
      17 => run.change_capacity()
      18 => run.submit_name_in_use()
      else => {
        _ = run.schedule()
        run.resubmit()
      }
    }
  }

  run.settle()
  run.check_totals()
}

// Groups are promised nearly everything, so members often have to claim from their siblings, and
// claims come while notices are running.
pub fn check_crowded_run(
  seed: u64,
  reserves: Bool = false,
  sets_notice: Bool = false,
  obeys: Bool = false,
) {
  var run = Run.new(seed, Setup { ..random_setup(seed), reserves, sets_notice, obeys })
  for _ in 0..3 { run.add_crowding_tenant(none) }
  for _ in 0..4 + run.rng.below(4) {
    run.add_crowding_tenant(run.rng.below(min(run.referee.model.tenants.size, 4)))
  }

  for _ in 0..20 {
    run.submit()
    if run.rng.below(3) == 0 { run.finish() }
    run.now += run.rng.below(3) * 10s
    _ = run.schedule()
    run.resubmit()
  }

  run.settle()
  run.check_totals()
}

// Each group's minimum is held by one member and owed to the other, and they all claim at once.
pub fn check_sibling_run(seed: u64, fidgets: Bool = false) {
  var rng = random.new(~seed)
  resource_count = 1 + rng.below(2)
  minimums =
    List.filled_by(2 + rng.below(2), _ => { List.filled_by(resource_count, _ => 2 + rng.below(4)) })

  capacity = List.filled_by(resource_count, r => minimums.sum(minimum => minimum[r]))
  setup = Setup { resubmits: rng.below(2) == 0, fidgets }
  var run = Run.with_capacity(random.new(seed), setup, capacity)
  for minimum in minimums {
    group = run.referee.model.tenants.size
    run.add(Tenant { parent: none, weight: 1 + rng.below(2), minimum })
    kept = minimum.map(_ => rng.below(4) / 3)
    run.add(Tenant { parent: group, weight: 1, minimum: kept })
    owed = List.filled_by(resource_count, r => minimum[r] - kept[r])
    run.add(Tenant { parent: group, weight: 1, minimum: owed })
    var left = copy minimum
    while left.sum() > rng.below(2) {
      demand = run.submit_up_to(group + 1, left)
      for r, amount in demand { left[r] -= amount }
    }
  }

  _ = run.schedule()
  for _ in 0..=rng.below(3) {
    for _ in 0..3 + rng.below(5) {
      n = rng.below(minimums.size)
      _ = run.submit_up_to(3 * n + 1 + min(rng.below(3), 1), minimums[n])
    }

    _ = run.schedule()
    run.now += rng.below(2) * 10s
  }

  run.settle()
}

// Large claims wait for borrowers, while small ones keep starting and ending.
pub fn check_busy_run(seed: u64) {
  var rng = random.new(~seed)
  capacity = List.filled_by(2 + rng.below(2), _ => 8 + rng.below(2))
  setup = Setup { resubmits: true, obeys: rng.below(4) == 0, sets_notice: rng.below(4) == 0 }
  var run = Run.with_capacity(random.new(seed), setup, capacity)
  parent: Int? = if rng.below(2) == 0 { 0 } else { none }
  run.add(Tenant {
    parent: none,
    weight: 1,
    minimum: capacity.map(all => if parent is none { 0 } else { all }),
  })

  // Tenants 1 and 2 have the large claims, 3 and 4 the short jobs, and 5 borrows.
  for amount in [4, 1, 1, 1, 1] {
    run.add(Tenant { parent, weight: 1, minimum: capacity.map(_ => amount) })
  }

  for _ in 0..8 { _ = run.submit_up_to(5, capacity.map(_ => 2)) }
  for _ in 0..40 {
    _ = run.schedule()
    run.resubmit()
    run.now += rng.below(3) * 5s
    tenant = 1 + rng.below(4)
    if run.job_of(tenant) is some(job) {
      if tenant > 1 or run.referee.model.granted.has(job) { run.end(job.id) }
    } else {
      minimum = copy run.referee.model.tenants[tenant].minimum
      run.queue(Job { id: run.next_id, tenant, demand: minimum.map(most => most - rng.below(2)) })
      run.next_id += 1
    }
  }

  run.settle()
}

// One tenant holds everything, and claims that can all be served come a few at a time.
pub fn check_staggered_run(seed: u64, sets_notice: Bool = false) {
  var run = Run.new(seed, Setup { sets_notice })
  nothing = run.referee.model.capacity.map(_ => 0)
  run.add(Tenant { parent: none, weight: 1, minimum: nothing })
  for _ in 0..5 { run.submit() }
  _ = run.schedule()
  for _ in 0..3 { run.add_crowding_tenant(none) }
  var unclaimed = run.referee.model.tenants.map(tenant => copy tenant.minimum)
  for _ in 0..8 {
    tenant = 1 + run.rng.below(3)
    demand = unclaimed[tenant].map(amount => run.rng.below(amount / 2 + 1))
    for r, amount in demand { unclaimed[tenant][r] -= amount }
    run.queue(Job { id: run.next_id, tenant, demand })
    run.next_id += 1
    if run.rng.below(3) == 0 { continue }

    run.now += run.rng.below(3) * 7s
    earlier = run.referee.model.under_notice()
    expect run.schedule().blocked == []
    victims = run.referee.model.under_notice()
    for victim in victims {
      expect run.referee.model.is_worth_stopping(victim, victims.filter(other => other != victim))
    }

    for spared in earlier.filter(job => run.scheduler.status(job.id) == :granted) {
      expect spared.is_due(run.now) or not run.referee.model.is_worth_stopping(spared, victims)
    }
  }

  run.settle()
}
