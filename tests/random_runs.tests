// Drives a scheduler with random tenants and work, and checks all that it does against the model.
import fairshare { Amount, Notice, Outcome, Patience, Reserve, Scheduler, Status, Term, Weight }
import random
import ./model { Job, Model, Reservation, Tenant, Wait }

data Setup {
  notice: Notice = 30s,
  // With none, the default is used, which is enough for any search in a run of this size.
  search_limit: Size? = none,
  // Whether each revoked request is submitted again at once, under the same name.
  resubmits: Bool = false,
  // Whether every other request is released as soon as it has notice, and submitted again.
  obeys: Bool = false,
  // Whether most requests have a patience.
  reserves: Bool = false,
  // Whether the notice is often set between calls.
  sets_notice: Bool = false,
  // Whether a change that makes no difference comes before each deadline.
  fidgets: Bool = false,
}

type Run {
  setup: Setup,
  rng: random.Rng,
  scheduler: Scheduler<Int, Int, Int>,
  model: Model,
  next_id: Int = 0,
  to_resubmit: List<Job> = [],
  now: Moment = Moment.epoch(),
  // When each grant was last given notice.
  noticed_at: Map<Int, Moment> = Map(),
  // The grants that have been spared since a long notice has been running, and have no new one.
  spared: Set<Int> = Set(),
}

const notices: List<Notice> = [0s, 1us, 15s, 2m]

fn named(amounts: [Int]) -> List<(Int, Amount)> {
  List.filled_by(amounts.size, r => (r, Amount(amounts[r])))
}

fn Run.new(seed: u64, setup: Setup) -> Run {
  var rng = random.new(seed)
  capacity = List.filled_by(1 + rng.below(3), _ => rng.below(25))
  Run.with_capacity(rng, setup, capacity)
}

fn Run.with_capacity(rng: random.Rng, setup: Setup, capacity: List<Int>) -> Run {
  scheduler = match setup.search_limit {
    some(limit) => Scheduler<Int, Int, Int>.new(named(capacity), setup.notice, limit)
    none => Scheduler<Int, Int, Int>.new(named(capacity), setup.notice)
  }

  Run { setup, rng, scheduler, model: Model { capacity } }
}

fn Run.random_minimum(edit self, parent: Int?) -> List<Int> {
  whole = if parent is some(group) { @model.tenants[group].minimum } else { @model.capacity }
  has_minimum = @rng.below(4) > 0
  whole.map(amount => if has_minimum { @rng.below(amount * 2 / 3 + 1) } else { 0 })
}

fn Run.add_tenant(edit self) {
  id = @model.tenants.size
  parent: Int? = if id > 0 and @rng.below(2) == 0 { @rng.below(id) } else { none }
  @add(Tenant { parent, weight: 1 + @rng.below(5), minimum: @random_minimum(parent) })
}

// Adds a tenant whose minimum is a large part of what its parent has left to promise.
fn Run.add_crowding_tenant(edit self, parent: Int?) {
  whole = if parent is some(group) { @model.tenants[group].minimum } else { @model.capacity }
  quarters = 1 + @rng.below(4)
  minimum = @model.resources().map(r => (whole[r] - @model.promised(parent, r)) * quarters / 4)
  @add(Tenant { parent, weight: 1 + @rng.below(5), minimum })
}

fn Run.add(edit self, tenant: Tenant) {
  id = @model.tenants.size
  parent = tenant.parent
  changed = Model { ..@model, tenants: @model.tenants + [tenant] }
  has_work = (@model.waiting + @model.granted).any(job => job.tenant == parent)

  @scheduler.add_tenant(id, parent, Weight(tenant.weight), named(tenant.minimum)) catch refusal {
    expect if has_work { refusal is :tenant_has_requests } else { not changed.can_meet_minimums() }
    return
  }

  expect changed.can_meet_minimums() and not has_work
  @model = changed
}

fn Run.change_tenant(edit self) {
  id = @rng.below(@model.tenants.size)
  @model.tenants[id].weight = 1 + @rng.below(5)
  @scheduler.set_weight(id, Weight(@model.tenants[id].weight))

  var changed = copy @model
  changed.tenants[id].minimum = @random_minimum(changed.tenants[id].parent)
  @scheduler.set_minimum(id, named(changed.tenants[id].minimum)) catch _ {
    expect not changed.can_meet_minimums()
    return
  }

  expect changed.can_meet_minimums()
  @model = changed
}

fn Run.change_capacity(edit self) {
  r = @rng.below(@model.capacity.size)
  var changed = copy @model
  changed.capacity[r] = @rng.below(25)
  is_allowed = changed.can_meet_minimums() and changed.free(r) >= 0
  @scheduler.set_capacity(r, Amount(changed.capacity[r])) catch _ {
    expect not is_allowed
    return
  }

  expect is_allowed
  @model = changed
}

fn Run.change_notice(edit self) {
  @setup.notice = notices[@rng.below(notices.size)]
  @scheduler.set_notice(@setup.notice)
  expect @scheduler.notice() == @setup.notice
  @check_statuses()
  @check_totals()
}

fn Run.submit(edit self) {
  leaves = List.filled_by(@model.tenants.size, t => t).filter(t => @model.members(t).is_empty())
  tenant = @rng.choice(leaves) else return

  // Bursts of work let a tenant borrow, and small requests are the likeliest to be claims.
  divisor = 1 + @rng.below(8)
  for _ in 0..=@rng.below(4) {
    demand = @model.capacity.map(whole => @rng.below(whole.ceil_div(divisor) + 1))
    @queue(Job { id: @next_id, tenant, demand, wait: @random_wait() })
    @next_id += 1
  }
}

fn Run.submit_up_to(edit self, tenant: Int, most: [Int]) -> List<Int> {
  demand = most.map(amount => @rng.below(amount + 1))
  @queue(Job { id: @next_id, tenant, demand })
  @next_id += 1
  demand
}

fn Run.random_wait(edit self) -> Wait? {
  if not @setup.reserves or @rng.below(3) == 0 { return none }
  Wait { patience: @rng.below(3) * 10s, term: (1 + @rng.below(8)) * 10s }
}

fn Run.queue(edit self, job: Job) {
  reserve =
    job.wait.map(wait => Reserve { patience: Patience(wait.patience), term: Term(wait.term) })
  @scheduler.submit(job.id, job.tenant, named(job.demand), reserve)
  @model.waiting.push(Job {
    ..job,
    deadline: none,
    sparings: 0,
    stands_for: [],
    wait: job.wait.map(wait => Wait { ..wait, start: none }),
  })
}

fn Run.submit_name_in_use(edit self) {
  job = @rng.choice(@model.waiting + @model.granted) else return
  expect @scheduler.submit(job.id, job.tenant, []) fails :request_exists
}

// Releases or withdraws a recent request, which may be over already.
fn Run.finish(edit self) { @end(@next_id - @rng.below(20)) }

fn Run.end(edit self, id: Int) {
  expect @scheduler.release(id) == @model.granted.any(job => job.id == id)
  expect @scheduler.withdraw(id) == @model.waiting.any(job => job.id == id)
  @model.granted.retain(job => job.id != id)
  @model.stop_waiting(id)
}

// Asking again changes nothing, or a caller who polls could put a claim off for ever. A search that
// was cut short may do better from where it got to, but that has to come to an end.
fn Run.schedule(edit self) -> Outcome<Int> {
  if @setup.sets_notice and @rng.below(2) == 0 { @change_notice() }
  var outcome = @schedule_once()
  for _ in 0..5 {
    // With no notice period the deadlines are now, so this asks as of just before them.
    if @setup.notice == 0s { @now -= 1us }
    again = @schedule_once()
    if @setup.search_limit is none {
      expect again.events == [] and again.blocked == outcome.blocked
    }

    if again.events == [] { return again }
    outcome = again
  }

  panic("the notices keep changing")
}

fn Run.resubmit(edit self) {
  for job in @obedient() {
    expect @scheduler.release(job.id)
    @model = @model.without([job])
    @to_resubmit.push(job)
  }

  for job in replace(edit @to_resubmit, []) { @queue(job) }
}

fn Run.obedient(self) -> List<Job> {
  @model.under_notice().filter(job => @setup.obeys and job.id % 2 == 0)
}

fn Run.schedule_once(edit self) -> Outcome<Int> {
  for edit job in @model.waiting {
    if edit job.wait is some(wait) and wait.start is none { wait.start = @now }
  }

  before = copy @model
  var revoked = List<Job>(), noticed = List<Int>(), has_lapsed = false, ends_pause = false
  outcome = @scheduler.schedule(@now)
  for event in outcome.events {
    match event {
      :granted(id) => {
        expect @model.next_reserved(@now) is none
        if not @model.claims().any(job => job.id == id) { ends_pause = true }
        @check_grant(id)
      }
      :noticed(id, deadline) => {
        expect @grant(id).deadline is none and deadline == @now + @setup.notice
        @check_not_brought_forward(before, id, deadline)
        noticed.push(id)
        @noticed_at[id] = @now
        @spared.swap_remove(id)
        @grant(id).deadline = deadline
        @grant(id).stands_for = @model.waiting.filter(job => job.sparings > 0).map(job => job.id)
      }
      :spared(id) => {
        expect @grant(id).deadline is not none
        @grant(id).deadline = none
        @spared.add(id)
      }
      :revoked(id) => {
        expect @is_due(@grant(id)) and not noticed.has(id) and not has_lapsed
        revoked.push(@grant(id))
        @model.granted.retain(job => job.id != id)
      }
      :reserved(id, end) => {
        job = @model.next_reserved(@now) else panic("request {id} was reserved for no reason")
        expect id == job.id and job.wait?.term == end - @now and not has_lapsed
        @model.reservation = Reservation { id, demand: job.demand, end }
      }
      :lapsed(id) => {
        expect @model.must_lapse(@now) and @model.reservation?.id == id
        has_lapsed = true
        @model.is_paused = true
        @model.reservation = none
        for edit job in @model.waiting {
          if job.id == id and edit job.wait is some(wait) { wait.start = @now }
        }
      }
    }
  }

  if ends_pause { @model.is_paused = false }
  @model.note_setbacks(outcome.events.count(event => event is :spared(_)))
  served = before.waiting.filter(job => outcome.events.has(:granted(job.id)))
  for n, grant in revoked {
    expect before.may_take(grant, before.without(revoked[..n]), served)
    expect not before.is_needless(grant, revoked)
  }

  expect @model.may_preempt(@model.under_notice())
  expect @model.next_grant() is none
  expect @model.granted.all(job => not @is_due(job) or noticed.has(job.id))
  expect has_lapsed == before.must_lapse(@now)
  var deadlines = @model.granted.filter_map(job => job.deadline)
  if @model.reservation is some(reserved) { deadlines.push(reserved.end) }
  expect outcome.next_deadline == deadlines.min()
  expect outcome.blocked.all(id => @model.claims().any(job => job.id == id))
  expect Set.of(outcome.blocked).size == outcome.blocked.size
  if not @has_long_notice() { @spared = Set() }
  if @model.claims() is [job] { @check_room(job, outcome.blocked) }
  @check_none_is_needless()
  @check_statuses()
  if @setup.resubmits { @to_resubmit.extend(revoked) }
  outcome
}

fn Run.check_grant(edit self, id: Int) {
  expect not @model.granted.any(job => @is_due(job)) and not @model.must_lapse(@now)
  job = @model.next_grant() else panic("request {id} was granted when nothing was eligible")
  expect id == job.id
  @model.stop_waiting(id)
  @model.granted.push(job)
}

// A notice that starts again ends no sooner, unless the clock has gone back to before it was given.
// Even then, it's no shorter.
fn Run.check_not_brought_forward(self, before: Model, id: Int, deadline: Moment) {
  promised = before.granted.first_where(job => job.id == id)?.deadline else return
  expect deadline >= promised or deadline - @now >= promised - @noticed_at[id]
}

// Whether a notice is running that's longer than a new one would be, and ends later.
fn Run.has_long_notice(self) -> Bool {
  @model.granted.any(job => {
    job.deadline is some(deadline) and deadline - max(@now, @noticed_at[job.id]) > @setup.notice
  })
}

// A lone claim is either blocked, or has just the grants that it needs under notice, apart from
// firm ones. While a long notice runs, one from inside a group may also be waiting for grants that
// were spared.
fn Run.check_room(self, job: Job, blocked: [Int]) {
  victims = @model.under_notice()
  withheld = @model.granted.filter(grant => @spared.has(grant.id))
  if withheld != [] and blocked == [] and not @model.without(victims).fits(job) {
    expect @model.own_groups(job) != [] and @model.without(victims + withheld).fits(job)
    return
  }

  // One that has lost three firm notices keeps to those that it has, though a minimum may then
  // forbid the grant that it needs just now.
  plain = victims.filter(victim => not victim.is_firm())
  is_insistent = job.may_insist() and victims != plain
  expect @model.without(victims).fits(job) == blocked.is_empty() or is_insistent
  expect victims.is_empty() or blocked.is_empty()
  for spared in plain {
    expect not @model.without(plain.filter(victim => victim.id != spared.id)).fits(job)
  }

  if victims != [] and victims == plain { @check_steps(job, victims) }
}

// The victims are allowed at some step, and no earlier one had room, unless the search is limited.
fn Run.check_steps(self, job: Job, victims: [Job]) {
  useful = if @setup.search_limit is none { @model.useful_to(job) } else { [] }
  groups = @model.own_groups(job)
  for depth in 0..=groups.size {
    if @model.can_make_room(job, groups[..depth], victims, []) { return }
    expect not @model.can_make_room(job, groups[..depth], [], useful)
    if @model.ways_by_resource(job, groups[..depth], victims) != [] { return }
    expect @model.ways_by_resource(job, groups[..depth], useful) == []
  }

  panic("no step allows these victims")
}

// The grants that would go last can't be spared and still leave room for all the claims, unless
// their notices are firm.
fn Run.check_none_is_needless(self) {
  victims = @model.under_notice()
  last = victims.filter_map(victim => victim.deadline).max()
  plain = victims.filter(victim => not victim.is_firm())
  for spared in plain.filter(victim => victim.deadline == last) {
    expect not @model.is_needless(spared, plain)
  }
}

fn Run.grant(self, id: Int) -> edit Job {
  @model.granted.first_where(job => job.id == id) else panic("request {id} isn't granted")
}

fn Run.job_of(self, tenant: Int) -> Job? {
  @model.granted.first_where(job => job.tenant == tenant)
    else @model.waiting.first_where(job => job.tenant == tenant)
}

fn Run.is_due(self, job: Job) -> Bool { job.deadline is some(deadline) and deadline <= @now }

// Leaves the scheduler alone until it has no deadlines and nothing is submitted again. Each claim
// is then served, or said to be blocked, or is behind one that is.
fn Run.settle(edit self) {
  // Each deadline that stands may take a round, and another for what it revokes to come back.
  deadlines = Set.of(@model.granted.filter_map(job => job.deadline.map(time => time.micros())))
  for _ in 0..10 + 2 * deadlines.size {
    outcome = @schedule()
    if not @to_resubmit.is_empty() or @obedient() != [] {
      @resubmit()
    } else if outcome.next_deadline is some(deadline) {
      @now = deadline
      if @setup.fidgets { @scheduler.set_weight(0, Weight(@model.tenants[0].weight)) }
    } else {
      expect @model.claims().is_empty() == outcome.blocked.is_empty()
      @check_blocked(outcome.blocked)
      @check_none_could_be_served(outcome.blocked)
      return
    }
  }

  panic("the notices never end")
}

// A claim is blocked only if no choice of grants would make room for it, or the search is limited.
fn Run.check_blocked(self, ids: [Int]) {
  blocked = @model.waiting.filter(job => ids.has(job.id))
  var is_any_left = false, is_any_overtaken = false
  for job in blocked {
    expect not @model.fits(job)
    if @setup.search_limit is not none { continue }
    own_groups = @model.own_groups(job)
      .filter(group => { blocked.all(other => @model.upward(other.tenant).has(group)) })

    useful = @model.useful_to(job)
    expect not @model.can_make_room(job, own_groups, [], useful)
    expect @model.ways_by_resource(job, [], useful) == []
    for gone in @model.ways_by_resource(job, own_groups, useful) {
      is_any_left = true
      var after = @model.without(gone)
      if not after.grant_all().has(job) { is_any_overtaken = true }
    }
  }

  // A group gives up nothing if the loser's own work would then be a claim, and get the room. That
  // holds up the claims behind it too.
  expect is_any_overtaken or not is_any_left
}

// With nothing under notice, no claim is left that the first step with room could serve on its own.
// The claims are listed in their order in line.
fn Run.check_none_could_be_served(self, ids: [Int]) {
  if @setup.search_limit is not none { return }
  blocked = ids.filter_map(id => @model.waiting.first_where(job => job.id == id))
  for at, job in blocked {
    own_groups = @model.own_groups(job)
      .filter(group => blocked[..at].all(ahead => @model.upward(ahead.tenant).has(group)))

    for gone in @model.first_ways(job, own_groups) {
      var after = @model.without(gone)
      expect not after.grant_all().has(job)
    }
  }
}

// A caller who follows the events knows where every request stands.
fn Run.check_statuses(self) {
  for job in @model.waiting {
    expect @scheduler.status(job.id) == match @model.reservation {
      some(reserved) if reserved.id == job.id => Status.reserved(reserved.end)
      else => Status.waiting
    }
  }

  for job in @model.granted {
    expect @scheduler.status(job.id) == match job.deadline {
      some(deadline) => Status.under_notice(deadline)
      none => Status.granted
    }
  }

  known = List.filled_by(@next_id, id => id).count(id => @scheduler.status(id) is not none)
  expect known == @model.waiting.size + @model.granted.size
}

fn Run.check_totals(self) {
  for r in @model.resources() {
    expect @scheduler.free(r) == @model.free(r)
    for tenant in 0..@model.tenants.size {
      expect @scheduler.held(tenant, r) == @model.held(tenant, r)
    }
  }
}

test "the scheduler keeps the rules of the model" (seed: u64) {
  set_time_limit(120s)
  check_run(seed, Setup {})
}

test "it keeps them with any notice and search limit, and if revoked work comes back" (seed: u64) {
  set_time_limit(120s)
  check_run(seed, random_setup(seed))
}

// Members often have to claim from their siblings here, and claims come while notices are running.
test "it keeps them when groups are promised nearly everything" (seed: u64) {
  set_time_limit(120s)
  check_crowded_run(seed)
}

test "it keeps them when requests have a patience" (seed: u64) {
  set_time_limit(120s)
  check_run(seed, Setup { ..random_setup(seed), reserves: true })
}

test "it keeps them with a patience, when groups are promised nearly everything" (seed: u64) {
  set_time_limit(120s)
  check_crowded_run(seed, reserves: true)
}

test "it keeps them when the notice is set between calls" (seed: u64, reserves: Bool) {
  set_time_limit(120s)
  check_run(seed, Setup { ..random_setup(seed), reserves, sets_notice: true })
}

test "it keeps them when it's set, and groups are promised nearly everything" (seed: u64) {
  set_time_limit(120s)
  check_crowded_run(seed, reserves: seed % 2 == 0, sets_notice: true)
}

test "it keeps them when jobs obey their notices" (seed: u64, is_crowded: Bool) {
  set_time_limit(120s)
  if is_crowded {
    check_crowded_run(seed, obeys: true)
  } else {
    check_run(seed, Setup { ..random_setup(seed), obeys: true })
  }
}

// Each group's minimum is held by one member and owed to the other, and they all claim at once.
test "claims on siblings don't hold each other up for good" (seed: u64, fidgets: Bool) {
  set_time_limit(120s)
  check_sibling_run(seed, fidgets)
}

// Large claims wait for borrowers, while small ones keep starting and ending.
test "it keeps the rules while short jobs come and go" (seed: u64) {
  set_time_limit(120s)
  check_busy_run(seed)
}

// One tenant holds everything, and claims that can all be served come a few at a time.
test "a notice stands just if it lets some claim start sooner" (seed: u64) {
  check_staggered_run(seed)
}

test "that's so too if notices are of different lengths" (seed: u64) {
  check_staggered_run(seed, sets_notice: true)
}

test "a claim that could be served on its own isn't left blocked with the rest" {
  check_sibling_run(each(128, 182, 395, 767))
}

test "nor is one whose first choice of grants would go to someone else, if another wouldn't" {
  check_sibling_run(each(5210, 27930, 47340, 58396))
}

test "asking again moves no notice for a claim on a sibling" {
  check_sibling_run(each(863, 1459, 3592, 5795, 6895))
}

test "such a notice doesn't start again for ever, even if something is changed each time" {
  check_sibling_run(97677, fidgets: each(false, true))
}

test "a firm notice isn't carried out if its claim would start without it" {
  check_busy_run(each(1571, 2344, 3178, 56765, 57521, 75505))
}

test "a claim that keeps to its firm notices is still served in the end" { check_busy_run(155869) }

test "grants whose notices start again stay with the same claim, and so come due together" {
  check_crowded_run(1106368)
}

test "notices that start again come due with the rest, even if the clock has gone back" {
  check_crowded_run(34359738376)
}

test "a long series of deadlines ends with every claim served" {
  check_crowded_run(8268686485216410702)
}

test "a claim on a sibling is blocked if the sibling would claim the room back first" {
  check_crowded_run(34218)
}

test "that doesn't hold up a claim on a sibling that leaves its minimums whole" {
  check_crowded_run(56714)
}

test "a claim on a sibling isn't blocked by what a later claim would take for one resource" {
  check_crowded_run(each(93991, 191792))
}

test "grants that were left out of an old plan don't hide room from the next" {
  check_crowded_run(220755)
}

test "notices are judged by the order that claims really start in" {
  check_staggered_run(each(2507, 20889))
}

fn check_crowded_run(
  seed: u64,
  reserves: Bool = false,
  sets_notice: Bool = false,
  obeys: Bool = false,
) {
  var run = Run.new(seed, Setup { ..random_setup(seed), reserves, sets_notice, obeys })
  for _ in 0..3 { run.add_crowding_tenant(none) }
  for _ in 0..4 + run.rng.below(4) {
    run.add_crowding_tenant(run.rng.below(min(run.model.tenants.size, 4)))
  }

  for _ in 0..20 {
    run.submit()
    if run.rng.below(3) == 0 { run.finish() }
    run.now += run.rng.below(3) * 10s
    _ = run.schedule()
    run.resubmit()
  }

  run.settle()
  run.check_totals()
}

fn check_sibling_run(seed: u64, fidgets: Bool = false) {
  var rng = random.new(~seed)
  resource_count = 1 + rng.below(2)
  minimums =
    List.filled_by(2 + rng.below(2), _ => { List.filled_by(resource_count, _ => 2 + rng.below(4)) })

  capacity = List.filled_by(resource_count, r => minimums.sum(minimum => minimum[r]))
  setup = Setup { resubmits: rng.below(2) == 0, fidgets }
  var run = Run.with_capacity(random.new(seed), setup, capacity)
  for minimum in minimums {
    group = run.model.tenants.size
    run.add(Tenant { parent: none, weight: 1 + rng.below(2), minimum })
    kept = minimum.map(_ => rng.below(4) / 3)
    run.add(Tenant { parent: group, weight: 1, minimum: kept })
    owed = List.filled_by(resource_count, r => minimum[r] - kept[r])
    run.add(Tenant { parent: group, weight: 1, minimum: owed })
    var left = copy minimum
    while left.sum() > rng.below(2) {
      demand = run.submit_up_to(group + 1, left)
      for r, amount in demand { left[r] -= amount }
    }
  }

  _ = run.schedule()
  for _ in 0..=rng.below(3) {
    for _ in 0..3 + rng.below(5) {
      n = rng.below(minimums.size)
      _ = run.submit_up_to(3 * n + 1 + min(rng.below(3), 1), minimums[n])
    }

    _ = run.schedule()
    run.now += rng.below(2) * 10s
  }

  run.settle()
}

fn check_busy_run(seed: u64) {
  var rng = random.new(~seed)
  capacity = List.filled_by(2 + rng.below(2), _ => 8 + rng.below(2))
  setup = Setup { resubmits: true, obeys: rng.below(4) == 0, sets_notice: rng.below(4) == 0 }
  var run = Run.with_capacity(random.new(seed), setup, capacity)
  parent: Int? = if rng.below(2) == 0 { 0 } else { none }
  run.add(Tenant {
    parent: none,
    weight: 1,
    minimum: capacity.map(all => if parent is none { 0 } else { all }),
  })

  // Tenants 1 and 2 have the large claims, 3 and 4 the short jobs, and 5 borrows.
  for amount in [4, 1, 1, 1, 1] {
    run.add(Tenant { parent, weight: 1, minimum: capacity.map(_ => amount) })
  }

  for _ in 0..8 { _ = run.submit_up_to(5, capacity.map(_ => 2)) }
  for _ in 0..40 {
    _ = run.schedule()
    run.resubmit()
    run.now += rng.below(3) * 5s
    tenant = 1 + rng.below(4)
    if run.job_of(tenant) is some(job) {
      if tenant > 1 or run.model.granted.has(job) { run.end(job.id) }
    } else {
      minimum = copy run.model.tenants[tenant].minimum
      run.queue(Job { id: run.next_id, tenant, demand: minimum.map(most => most - rng.below(2)) })
      run.next_id += 1
    }
  }

  run.settle()
}

fn check_staggered_run(seed: u64, sets_notice: Bool = false) {
  var run = Run.new(seed, Setup { sets_notice })
  nothing = run.model.capacity.map(_ => 0)
  run.add(Tenant { parent: none, weight: 1, minimum: nothing })
  for _ in 0..5 { run.submit() }
  _ = run.schedule()
  for _ in 0..3 { run.add_crowding_tenant(none) }
  var unclaimed = run.model.tenants.map(tenant => copy tenant.minimum)
  for _ in 0..8 {
    tenant = 1 + run.rng.below(3)
    demand = unclaimed[tenant].map(amount => run.rng.below(amount / 2 + 1))
    for r, amount in demand { unclaimed[tenant][r] -= amount }
    run.queue(Job { id: run.next_id, tenant, demand })
    run.next_id += 1
    if run.rng.below(3) == 0 { continue }

    run.now += run.rng.below(3) * 7s
    earlier = run.model.under_notice()
    expect run.schedule().blocked == []
    victims = run.model.under_notice()
    for victim in victims {
      expect run.model.is_worth_stopping(victim, victims.filter(other => other != victim))
    }

    for spared in earlier.filter(job => run.scheduler.status(job.id) == :granted) {
      expect run.is_due(spared) or not run.model.is_worth_stopping(spared, victims)
    }
  }

  run.settle()
}

fn random_setup(seed: u64) -> Setup {
  var rng = random.new(~seed)
  limits: List<Size?> = [none, 0, 3, 20]
  Setup {
    notice: notices[rng.below(notices.size)],
    search_limit: limits[rng.below(limits.size)],
    resubmits: rng.below(4) > 0,
  }
}

fn check_run(seed: u64, setup: Setup) {
  var run = Run.new(seed, setup)
  for _ in 0..2 + run.rng.below(8) { run.add_tenant() }
  for _ in 0..80 {
    match run.rng.below(23) {
      0 => run.add_tenant()
      1..=6 => run.submit()
      7..=12 => run.finish()
      // Now and then, the clock goes back.
      13..=15 => run.now += (run.rng.below(6) - 1) * 10s
      16 => run.change_tenant()
      17 => run.change_capacity()
      18 => run.submit_name_in_use()
      else => {
        _ = run.schedule()
        run.resubmit()
      }
    }
  }

  run.settle()
  run.check_totals()
}
