// Follows what a scheduler does, keeps the model in step, and checks the one against the other.
import fairshare { Event, Outcome, Scheduler, Status }
import ./model { Job, Model, Reservation }

pub type Referee {
  pub model: Model,
  // Whether `search_limit` is so low that a search may miss room that's there.
  is_search_limited: Bool,
  // When each grant was last given notice.
  noticed_at: Map<Int, Moment> = Map(),
  // The grants that have been spared since a long notice has been running, and have no new one.
  spared: Set<Int> = Set(),
}

// One call of `schedule`, and what its events have done so far.
data Call {
  now: Moment,
  notice: Duration,
  before: Model,
  revoked: List<Job> = [],
  noticed: List<Int> = [],
  has_lapsed: Bool = false,
  ends_pause: Bool = false,
}

pub fn Referee.new(capacity: List<Int>, is_search_limited: Bool) -> Referee {
  Referee { model: Model { capacity }, is_search_limited }
}

// Checks a call that was made at `now` with this notice set, and returns the jobs that it revoked.
pub fn Referee.check_call(
  edit self,
  outcome: Outcome<Int>,
  now: Moment,
  notice: Duration,
) -> List<Job> {
  @model.start_waits(now)
  var call = Call { now, notice, before: @model }
  for event in outcome.events { @follow(event, edit call) }
  if call.ends_pause { @model.is_paused = false }
  @model.note_setbacks(outcome.events.count(event => event is :spared(_)))
  if not @has_long_notice(call) { @spared = Set() }

  call.check_revocations(outcome)
  @check_nothing_is_left_undone(call)
  @check_report(outcome)
  @check_notices(outcome.blocked)
  call.revoked
}

// Checks that the event may happen now, and applies it to the model.
fn Referee.follow(edit self, event: Event<Int>, edit call: Call) {
  match event {
    :granted(id) => {
      expect @model.next_reserved(call.now) is none and not @model.must_lapse(call.now)
      expect not @model.granted.any(job => job.is_due(call.now))
      job = @model.next_grant() else panic("request {id} was granted when nothing was eligible")
      expect id == job.id
      if not @model.claims().any(each => each.id == id) { call.ends_pause = true }
      @model.stop_waiting(id)
      @model.granted.push(job)
    }
    :noticed(id, deadline) => {
      expect @grant(id).deadline is none and deadline == call.now + call.notice
      @check_not_brought_forward(call, id, deadline)
      call.noticed.push(id)
      @noticed_at[id] = call.now
      @spared.swap_remove(id)
      @grant(id).deadline = deadline
      @grant(id).stands_for = @model.waiting.filter(job => job.sparings > 0).map(job => job.id)
    }
    :spared(id) => {
      expect @grant(id).deadline is not none
      @grant(id).deadline = none
      @spared.add(id)
    }
    :revoked(id) => {
      expect @grant(id).is_due(call.now) and not call.noticed.has(id) and not call.has_lapsed
      call.revoked.push(@grant(id))
      @model.granted.retain(job => job.id != id)
    }
    :reserved(id, end) => {
      job = @model.next_reserved(call.now) else panic("request {id} was reserved for no reason")
      expect id == job.id and job.wait?.term == end - call.now and not call.has_lapsed
      @model.reservation = Reservation { id, demand: job.demand, end }
    }
    :lapsed(id) => {
      expect @model.must_lapse(call.now) and @model.reservation?.id == id
      call.has_lapsed = true
      @model.lapse(id, call.now)
    }
  }
}

fn Referee.grant(self, id: Int) -> edit Job {
  @model.granted.first_where(job => job.id == id) else panic("request {id} isn't granted")
}

// A notice that starts again ends no sooner, unless the clock has gone back to before it was given.
// Even then, it's no shorter.
fn Referee.check_not_brought_forward(self, call: Call, id: Int, deadline: Moment) {
  promised = call.before.granted.first_where(job => job.id == id)?.deadline else return
  expect deadline >= promised or deadline - call.now >= promised - @noticed_at[id]
}

// Whether a notice is running that's longer than a new one would be, and ends later.
fn Referee.has_long_notice(self, call: Call) -> Bool {
  @model.granted.any(job => {
    job.deadline is some(deadline) and deadline - max(call.now, @noticed_at[job.id]) > call.notice
  })
}

// Each revocation was allowed, with the earlier ones gone, and none was needless.
fn Call.check_revocations(self, outcome: Outcome<Int>) {
  served = @before.waiting.filter(job => outcome.events.has(:granted(job.id)))
  for n, grant in @revoked {
    expect @before.may_take(grant, @before.without(@revoked[..n]), served)
    expect not @before.is_needless(grant, @revoked)
  }
}

// No grant, revocation or lapse is still owed.
fn Referee.check_nothing_is_left_undone(self, call: Call) {
  expect @model.next_grant() is none
  expect @model.granted.all(job => not job.is_due(call.now) or call.noticed.has(job.id))
  expect call.has_lapsed == call.before.must_lapse(call.now)
}

// The next deadline is the earliest, and only claims are listed as blocked, once each.
fn Referee.check_report(self, outcome: Outcome<Int>) {
  var deadlines = @model.granted.filter_map(job => job.deadline)
  if @model.reservation is some(reserved) { deadlines.push(reserved.end) }
  expect outcome.next_deadline == deadlines.min()
  expect outcome.blocked.all(id => @model.claims().any(job => job.id == id))
  expect Set.of(outcome.blocked).size == outcome.blocked.size
}

// The grants under notice may all be taken, and are the ones that the claims need.
fn Referee.check_notices(self, blocked: [Int]) {
  expect @model.may_preempt(@model.under_notice())
  if @model.claims() is [job] { @check_room(job, blocked) }
  @check_none_is_needless()
}

// A lone claim is either blocked, or has just the grants that it needs under notice, apart from
// firm ones. While a long notice runs, one from inside a group may also be waiting for grants that
// were spared.
fn Referee.check_room(self, job: Job, blocked: [Int]) {
  victims = @model.under_notice()
  withheld = @model.granted.filter(grant => @spared.has(grant.id))
  if withheld != [] and blocked == [] and not @model.without(victims).fits(job) {
    expect @model.own_groups(job) != [] and @model.without(victims + withheld).fits(job)
    return
  }

  // One that has lost three firm notices keeps to those that it has, though a minimum may then
  // forbid the grant that it needs just now.
  plain = victims.filter(victim => not victim.is_firm())
  is_insistent = job.may_insist() and victims != plain
  expect @model.without(victims).fits(job) == blocked.is_empty() or is_insistent
  expect victims.is_empty() or blocked.is_empty()
  for spared in plain {
    expect not @model.without(plain.filter(victim => victim.id != spared.id)).fits(job)
  }

  if victims != [] and victims == plain { @check_steps(job, victims) }
}

// The victims are allowed at some step, and no earlier one had room, unless the search is limited.
fn Referee.check_steps(self, job: Job, victims: [Job]) {
  useful = if @is_search_limited { [] } else { @model.useful_to(job) }
  groups = @model.own_groups(job)
  for depth in 0..=groups.size {
    if @model.can_make_room(job, groups[..depth], victims, []) { return }
    expect not @model.can_make_room(job, groups[..depth], [], useful)
    if @model.ways_by_resource(job, groups[..depth], victims) != [] { return }
    expect @model.ways_by_resource(job, groups[..depth], useful) == []
  }

  panic("no step allows these victims")
}

// The grants that would go last can't be spared and still leave room for all the claims, unless
// their notices are firm.
fn Referee.check_none_is_needless(self) {
  victims = @model.under_notice()
  last = victims.filter_map(victim => victim.deadline).max()
  plain = victims.filter(victim => not victim.is_firm())
  for spared in plain.filter(victim => victim.deadline == last) {
    expect not @model.is_needless(spared, plain)
  }
}

// Once no deadline is left, each claim is served, or said to be blocked, or is behind one that is.
pub fn Referee.check_at_rest(self, blocked: [Int]) {
  expect @model.claims().is_empty() == blocked.is_empty()
  @check_blocked(blocked)
  @check_none_could_be_served(blocked)
}

// A claim is blocked only if no choice of grants would make room for it, or the search is limited.
fn Referee.check_blocked(self, ids: [Int]) {
  blocked = @model.waiting.filter(job => ids.has(job.id))
  var is_any_left = false, is_any_overtaken = false
  for job in blocked {
    expect not @model.fits(job)
    if @is_search_limited { continue }
    own_groups = @model.own_groups(job)
      .filter(group => { blocked.all(other => @model.upward(other.tenant).has(group)) })

    useful = @model.useful_to(job)
    expect not @model.can_make_room(job, own_groups, [], useful)
    expect @model.ways_by_resource(job, [], useful) == []
    for gone in @model.ways_by_resource(job, own_groups, useful) {
      is_any_left = true
      var after = @model.without(gone)
      if not after.grant_all().has(job) { is_any_overtaken = true }
    }
  }

  // A group gives up nothing if the loser's own work would then be a claim, and get the room. That
  // holds up the claims behind it too.
  expect is_any_overtaken or not is_any_left
}

// With nothing under notice, no claim is left that the first step with room could serve on its own.
// The claims are listed in their order in line.
fn Referee.check_none_could_be_served(self, ids: [Int]) {
  if @is_search_limited { return }
  blocked = ids.filter_map(id => @model.waiting.first_where(job => job.id == id))
  for at, job in blocked {
    own_groups = @model.own_groups(job)
      .filter(group => blocked[..at].all(ahead => @model.upward(ahead.tenant).has(group)))

    for gone in @model.first_ways(job, own_groups) {
      var after = @model.without(gone)
      expect not after.grant_all().has(job)
    }
  }
}

// A caller who follows the events knows where every request stands.
pub fn Referee.check_statuses(self, scheduler: Scheduler<Int, Int, Int>, next_id: Int) {
  for job in @model.waiting {
    expect scheduler.status(job.id) == match @model.reservation {
      some(reserved) if reserved.id == job.id => Status.reserved(reserved.end)
      else => Status.waiting
    }
  }

  for job in @model.granted {
    expect scheduler.status(job.id) == match job.deadline {
      some(deadline) => Status.under_notice(deadline)
      none => Status.granted
    }
  }

  known = List.filled_by(next_id, id => id).count(id => scheduler.status(id) is not none)
  expect known == @model.waiting.size + @model.granted.size
}

pub fn Referee.check_totals(self, scheduler: Scheduler<Int, Int, Int>) {
  for r in @model.resources() {
    expect scheduler.free(r) == @model.free(r)
    for tenant in 0..@model.tenants.size {
      expect scheduler.held(tenant, r) == @model.held(tenant, r)
    }
  }
}
