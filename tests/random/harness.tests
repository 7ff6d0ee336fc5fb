// Drives a scheduler with random tenants and work, and has a Referee check all that it does.
//
// Don't change what's drawn from `rng`, or in what order. The top of generators.tests says why.
import fairshare { Amount, Notice, Outcome, Patience, Reserve, Scheduler, Term, Weight }
import random
import ./checks { Referee }
import ./model { Job, Model, Tenant, Wait }

pub data Setup {
  notice: Notice = 30s,
  // With none, the default is used, which is enough for any search in a run of this size.
  search_limit: Size? = none,
  // Whether each revoked request is submitted again at once, under the same name.
  resubmits: Bool = false,
  // Whether every other request is released as soon as it has notice, and submitted again.
  obeys: Bool = false,
  // Whether most requests have a patience.
  reserves: Bool = false,
  // Whether the notice is often set between calls.
  sets_notice: Bool = false,
  // Whether a change that makes no difference comes before each deadline.
  fidgets: Bool = false,
}

pub data Run {
  setup: Setup,
  rng: random.Rng,
  scheduler: Scheduler<Int, Int, Int>,
  referee: Referee,
  next_id: Int = 0,
  to_resubmit: List<Job> = [],
  now: Moment = Moment.epoch(),
}

pub const notices: List<Notice> = [0s, 1us, 15s, 2m]

fn named(amounts: [Int]) -> List<(Int, Amount)> {
  List.filled_by(amounts.size, r => (r, Amount(amounts[r])))
}

pub fn Run.new(seed: u64, setup: Setup) -> Run {
  var rng = random.new(seed)
  capacity = List.filled_by(1 + rng.below(3), _ => rng.below(25))
  Run.with_capacity(rng, setup, capacity)
}

pub fn Run.with_capacity(rng: random.Rng, setup: Setup, capacity: List<Int>) -> Run {
  scheduler = match setup.search_limit {
    some(limit) => Scheduler<Int, Int, Int>.new(named(capacity), setup.notice, limit)
    none => Scheduler<Int, Int, Int>.new(named(capacity), setup.notice)
  }

  Run { setup, rng, scheduler, referee: Referee(capacity, setup.search_limit is not none) }
}

fn Run.random_minimum(edit self, parent: Int?) -> List<Int> {
  whole = @referee.model.all_to_promise(parent)
  has_minimum = @rng.below(4) > 0
  whole.map(amount => if has_minimum { @rng.below(amount * 2 / 3 + 1) } else { 0 })
}

pub fn Run.add_tenant(edit self) {
  id = @referee.model.tenants.size
  parent: Int? = if id > 0 and @rng.below(2) == 0 { @rng.below(id) } else { none }
  @add(Tenant { parent, weight: 1 + @rng.below(5), minimum: @random_minimum(parent) })
}

// Adds a tenant whose minimum is a large part of what its parent has left to promise.
pub fn Run.add_crowding_tenant(edit self, parent: Int?) {
  whole = @referee.model.all_to_promise(parent)
  quarters = 1 + @rng.below(4)
  minimum = @referee.model.resources()
    .map(r => (whole[r] - @referee.model.promised(parent, r)) * quarters / 4)
  @add(Tenant { parent, weight: 1 + @rng.below(5), minimum })
}

pub fn Run.add(edit self, tenant: Tenant) {
  id = @referee.model.tenants.size
  parent = tenant.parent
  changed = Model { ..@referee.model, tenants: @referee.model.tenants + [tenant] }
  has_work = (@referee.model.waiting + @referee.model.granted).any(job => job.tenant == parent)

  @scheduler.add_tenant(id, parent, Weight(tenant.weight), named(tenant.minimum)) catch refusal {
    expect if has_work { refusal is :tenant_has_requests } else { not changed.can_meet_minimums() }
    return
  }

  expect changed.can_meet_minimums() and not has_work
  @referee.model = changed
}

pub fn Run.change_tenant(edit self) {
  id = @rng.below(@referee.model.tenants.size)
  @referee.model.tenants[id].weight = 1 + @rng.below(5)
  @scheduler.set_weight(id, Weight(@referee.model.tenants[id].weight))

  var changed = copy @referee.model
  changed.tenants[id].minimum = @random_minimum(changed.tenants[id].parent)
  @scheduler.set_minimum(id, named(changed.tenants[id].minimum)) catch _ {
    expect not changed.can_meet_minimums()
    return
  }

  expect changed.can_meet_minimums()
  @referee.model = changed
}

pub fn Run.change_capacity(edit self) {
  r = @rng.below(@referee.model.capacity.size)
  var changed = copy @referee.model
  changed.capacity[r] = @rng.below(25)
  is_allowed = changed.can_meet_minimums() and changed.free(r) >= 0
  @scheduler.set_capacity(r, Amount(changed.capacity[r])) catch _ {
    expect not is_allowed
    return
  }

  expect is_allowed
  @referee.model = changed
}

fn Run.change_notice(edit self) {
  @setup.notice = notices[@rng.below(notices.size)]
  @scheduler.set_notice(@setup.notice)
  expect @scheduler.notice() == @setup.notice
  @referee.check_statuses(@scheduler, @next_id)
  @check_totals()
}

pub fn Run.submit(edit self) {
  tenant = @rng.choice(@referee.model.leaves()) else return

  // Bursts of work let a tenant borrow, and small requests are the likeliest to be claims.
  divisor = 1 + @rng.below(8)
  for _ in 0..=@rng.below(4) {
    demand = @referee.model.capacity.map(whole => @rng.below(whole.ceil_div(divisor) + 1))
    @queue(Job { id: @next_id, tenant, demand, wait: @random_wait() })
    @next_id += 1
  }
}

pub fn Run.submit_up_to(edit self, tenant: Int, most: [Int]) -> List<Int> {
  demand = most.map(amount => @rng.below(amount + 1))
  @queue(Job { id: @next_id, tenant, demand })
  @next_id += 1
  demand
}

fn Run.random_wait(edit self) -> Wait? {
  if not @setup.reserves or @rng.below(3) == 0 { return none }
  Wait { patience: @rng.below(3) * 10s, term: (1 + @rng.below(8)) * 10s }
}

pub fn Run.queue(edit self, job: Job) {
  reserve =
    job.wait.map(wait => Reserve { patience: Patience(wait.patience), term: Term(wait.term) })
  @scheduler.submit(job.id, job.tenant, named(job.demand), reserve)
  @referee.model.waiting.push(Job {
    ..job,
    deadline: none,
    sparings: 0,
    stands_for: [],
    wait: job.wait.map(wait => Wait { ..wait, start: none }),
  })
}

pub fn Run.submit_name_in_use(edit self) {
  job = @rng.choice(@referee.model.waiting + @referee.model.granted) else return
  expect @scheduler.submit(job.id, job.tenant, []) fails :request_exists
}

// Releases or withdraws a recent request, which may be over already.
pub fn Run.finish(edit self) { @end(@next_id - @rng.below(20)) }

pub fn Run.end(edit self, id: Int) {
  expect @scheduler.release(id) == @referee.model.granted.any(job => job.id == id)
  expect @scheduler.withdraw(id) == @referee.model.waiting.any(job => job.id == id)
  @referee.model.granted.retain(job => job.id != id)
  @referee.model.stop_waiting(id)
}

// Asking again changes nothing, or a caller who polls could put a claim off for ever. A search that
// was cut short may do better from where it got to, but that has to come to an end.
pub fn Run.schedule(edit self) -> Outcome<Int> {
  if @setup.sets_notice and @rng.below(2) == 0 { @change_notice() }
  var outcome = @schedule_once()
  for _ in 0..5 {
    // With no notice period the deadlines are now, so this asks as of just before them.
    if @setup.notice == 0s { @now -= 1us }
    again = @schedule_once()
    if @setup.search_limit is none {
      expect again.events == [] and again.blocked == outcome.blocked
    }

    if again.events == [] { return again }
    outcome = again
  }

  panic("the notices keep changing")
}

pub fn Run.resubmit(edit self) {
  for job in @obedient() {
    expect @scheduler.release(job.id)
    @referee.model = @referee.model.without([job])
    @to_resubmit.push(job)
  }

  for job in replace(edit @to_resubmit, []) { @queue(job) }
}

fn Run.obedient(self) -> List<Job> {
  @referee.model.under_notice().filter(job => @setup.obeys and job.id % 2 == 0)
}

fn Run.schedule_once(edit self) -> Outcome<Int> {
  outcome = @scheduler.schedule(@now)
  revoked = @referee.check_call(outcome, @now, @setup.notice)
  @referee.check_statuses(@scheduler, @next_id)
  if @setup.resubmits { @to_resubmit.extend(revoked) }
  outcome
}

pub fn Run.job_of(self, tenant: Int) -> Job? {
  @referee.model.granted.first_where(job => job.tenant == tenant)
    else @referee.model.waiting.first_where(job => job.tenant == tenant)
}

// Leaves the scheduler alone until it has no deadlines and nothing is submitted again.
pub fn Run.settle(edit self) {
  // Each deadline that stands may take a round, and another for what it revokes to come back.
  deadlines =
    Set.of(@referee.model.granted.filter_map(job => job.deadline.map(time => time.micros())))
  for _ in 0..10 + 2 * deadlines.size {
    outcome = @schedule()
    if not @to_resubmit.is_empty() or @obedient() != [] {
      @resubmit()
    } else if outcome.next_deadline is some(deadline) {
      @now = deadline
      if @setup.fidgets {
        @scheduler.set_weight(0, Weight(@referee.model.tenants[0].weight))
      }
    } else {
      @referee.check_at_rest(outcome.blocked)
      return
    }
  }

  panic("the notices never end")
}

pub fn Run.check_totals(self) { @referee.check_totals(@scheduler) }
