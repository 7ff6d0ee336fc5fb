// The rules of the spec, written slowly and plainly. It calls none of the package's code.

// Tenants and resources are numbered from 0, and a tenant is only ever under an earlier one.
pub data Tenant { parent: Int?, weight: Int, minimum: List<Int> }

pub data Job {
  id: Int,
  tenant: Int,
  demand: List<Int>,
  deadline: Moment? = none,
  wait: Wait? = none,
  // For a claim, how many grants have been spared while it waited.
  sparings: Int = 0,
  // For a grant under notice, the claims that had had a setback before it was given, and still
  // wait.
  stands_for: List<Int> = [],
}

pub data Wait { patience: Duration, term: Duration, start: Moment? = none }

pub data Reservation { id: Int, demand: List<Int>, end: Moment }

pub data Model {
  capacity: List<Int>,
  tenants: List<Tenant> = [],
  // Oldest first.
  waiting: List<Job> = [],
  granted: List<Job> = [],
  reservation: Reservation? = none,
  // Whether a reservation has lapsed, and no call has granted anything but claims since.
  is_paused: Bool = false,
}

pub fn Model.resources(self) -> List<Int> { List.filled_by(@capacity.size, r => r) }

pub fn Model.members(self, group: Int?) -> List<Int> {
  List.filled_by(@tenants.size, t => t).filter(t => @tenants[t].parent == group)
}

pub fn Model.leaves(self) -> List<Int> {
  List.filled_by(@tenants.size, t => t).filter(t => @members(t).is_empty())
}

// The tenant, and then each group above it.
pub fn Model.upward(self, tenant: Int) -> List<Int> {
  var path: List<Int> = [tenant]
  while @tenants[path[path.size - 1]].parent is some(parent) { path.push(parent) }
  path
}

pub fn Model.held(self, tenant: Int, r: Int) -> Int {
  @granted.filter(job => @upward(job.tenant).has(tenant)).sum(job => job.demand[r])
}

pub fn Model.free(self, r: Int) -> Int { @capacity[r] - @granted.sum(job => job.demand[r]) }

pub fn Model.fits(self, job: Job) -> Bool { @resources().all(r => job.demand[r] <= @free(r)) }

pub fn Model.is_within_minimum(self, job: Job, tenant: Int) -> Bool {
  @resources().all(r => {
    job.demand[r] == 0 or @held(tenant, r) + job.demand[r] <= @tenants[tenant].minimum[r]
  })
}

// Whether the job is within the minimum of anyone below `group`.
pub fn Model.is_claim_below(self, job: Job, group: Int?) -> Bool {
  path = @upward(job.tenant)
  below = if group is some(top) { path.find(top) else 0 } else { path.size }
  path[..below].any(tenant => @is_within_minimum(job, tenant))
}

// The weighted dominant share, over a denominator that all the tenants have in common.
fn Model.share(self, tenant: Int) -> Int {
  var whole = 60  // Every weight up to 5 divides this.
  for amount in @capacity { whole *= max(amount, 1) }
  shares = @resources().map(r => @held(tenant, r) * whole / max(@capacity[r], 1))
  (shares.max() else 0) / @tenants[tenant].weight
}

pub fn Model.next_grant(self) -> Job? {
  @choose(none, @waiting.filter(job => @fits(job) and not @is_kept_out(job)))
}

fn Model.is_kept_out(self, job: Job) -> Bool {
  reserved = @reservation else return false
  job.id != reserved.id
    and not @is_claim_below(job, none)
    and @resources().any(r => job.demand[r] > 0 and @free(r) - job.demand[r] < reserved.demand[r])
}

fn Model.is_too_large(self, demand: [Int]) -> Bool {
  @resources().any(r => demand[r] > @capacity[r])
}

// The job that gets a reservation before the next grant.
pub fn Model.next_reserved(self, now: Moment) -> Job? {
  if @is_paused { return none }
  if @reservation is not none or @is_claim_below(try @next_grant(), none) { return none }
  job = try @choose(none, @waiting.filter(job => {
    is_overdue =
      job.wait is some(wait) and wait.start is some(start) and now >= start + wait.patience
    @fits(job) or (is_overdue and not @is_too_large(job.demand))
  }))

  if @fits(job) { none } else { job }
}

pub fn Model.must_lapse(self, now: Moment) -> Bool {
  @reservation is some(reserved) and (now >= reserved.end or @is_too_large(reserved.demand))
}

pub fn Model.lapse(edit self, id: Int, now: Moment) {
  @is_paused = true
  @reservation = none
  for edit job in @waiting {
    if job.id == id and edit job.wait is some(wait) { wait.start = now }
  }
}

// A wait starts in the first call that sees it.
pub fn Model.start_waits(edit self, now: Moment) {
  for edit job in @waiting {
    if edit job.wait is some(wait) and wait.start is none { wait.start = now }
  }
}

// The job is granted or withdrawn.
pub fn Model.stop_waiting(edit self, id: Int) {
  @waiting.retain(job => job.id != id)
  if @reservation?.id == id { @reservation = none }
}

fn Model.choose(self, group: Int?, fitting: [Job]) -> Job? {
  members = @members(group)
  if members.is_empty() { return fitting.first_where(job => job.tenant == group) }
  has_claims = @waiting.any(job => @is_claim_below(job, group))
  eligible = fitting.filter(job => not has_claims or @is_claim_below(job, group))
  for member in members.sorted_by(member => @share(member)) {
    if @choose(member, eligible) is some(job) { return job }
  }

  none
}

pub fn Model.claims(self) -> List<Job> { @waiting.filter(job => @is_claim_below(job, none)) }

pub fn Model.under_notice(self) -> List<Job> { @granted.filter(job => job.deadline is not none) }

pub fn Job.is_due(self, now: Moment) -> Bool { @deadline is some(deadline) and deadline <= now }

// The notice may stand and be carried out, even if room has come free for the moment.
pub fn Job.is_firm(self) -> Bool { @stands_for != [] }

// The claim may have lost three firm notices, after the sparing that made its notices firm.
pub fn Job.may_insist(self) -> Bool {
  losses = @sparings - 1
  losses >= 3
}

// Ends a call, in which this many grants were spared.
pub fn Model.note_setbacks(edit self, spared: Int) {
  claims = @claims().map(job => job.id)
  for edit job in @waiting {
    job.sparings = if claims.has(job.id) { job.sparings + spared } else { 0 }
  }

  for edit job in @granted {
    job.stands_for.retain(id => job.deadline is not none and claims.has(id))
  }
}

pub fn Model.without(self, victims: [Job]) -> Model {
  Model { ..self, granted: @granted.filter(job => not victims.any(victim => victim.id == job.id)) }
}

// The tenants that would lose anything within their minimums, if these grants were taken.
pub fn Model.cut_by(self, victims: [Job]) -> List<Int> {
  after = @without(victims)
  List.filled_by(@tenants.size, t => t).filter(t => {
    @resources().any(r => after.held(t, r) < min(@held(t, r), @tenants[t].minimum[r]))
  })
}

// The groups that the job is a claim from inside, from the top down.
pub fn Model.own_groups(self, job: Job) -> List<Int> {
  @upward(job.tenant).filter(group => @is_claim_below(job, group)).reversed()
}

// Whether the grant may be taken, now that things stand as in `after`. A group may only go under
// its minimum for one of the claims in `served`.
pub fn Model.may_take(self, grant: Job, after: Model, served: [Job]) -> Bool {
  claims = @claims()
  used = @resources().filter(r => grant.demand[r] > 0)
  short = used.filter(r => grant.is_firm() or claims.sum(job => job.demand[r]) > @free(r))
  claims.any(job => {
    own_groups = if served.has(job) { @own_groups(job) } else { [] }
    used.all(r => after.can_spare(grant, r, own_groups))
      or short.any(r => job.demand[r] > 0 and after.can_spare(grant, r, own_groups))
  })
}

// Whether all of these may be taken, one at a time in some order.
pub fn Model.may_preempt(self, victims: [Job]) -> Bool {
  victims.is_empty()
    or victims.first_where(last => {
      @may_take(last, @without(victims.filter(other => other != last)), @waiting)
    }) is some(last) and @may_preempt(victims.filter(other => other != last))
}

// The grants that use something that the job is short of.
pub fn Model.useful_to(self, job: Job) -> List<Job> {
  short = @resources().filter(r => job.demand[r] > @free(r))
  @granted.filter(grant => short.any(r => grant.demand[r] > 0))
}

// Whether preempting `chosen`, and any of `others` too, would make room for the job while leaving
// every minimum whole but those of `own_groups`.
pub fn Model.can_make_room(
  self,
  job: Job,
  own_groups: [Int],
  chosen: [Job],
  others: [Job],
) -> Bool {
  if not @cut_by(chosen).all(group => own_groups.has(group)) { return false }
  if not @without(chosen).without(others).fits(job) { return false }
  if @without(chosen).fits(job) { return true }
  @can_make_room(job, own_groups, copy chosen + [others[0]], others[1..])
    or @can_make_room(job, own_groups, chosen, others[1..])
}

// Whether the grant uses resource r, and its holder and each group above would have their whole
// minimum of that without it. The minimums of `own_groups` don't count.
pub fn Model.can_spare(self, grant: Job, r: Int, own_groups: [Int]) -> Bool {
  grant.demand[r] > 0 and @upward(grant.tenant).all(t => {
    own_groups.has(t) or @held(t, r) - grant.demand[r] >= @tenants[t].minimum[r]
  })
}

// The ways that some of these grants would make room for the job, if they were taken one at a time,
// each for the sake of a resource that the job is still short of.
pub fn Model.ways_by_resource(self, job: Job, own_groups: [Int], grants: [Job]) -> List<List<Job>> {
  var ways = List<List<Job>>(), to_try: List<List<Job>> = [[]], seen = Set<List<Int>>()
  while to_try.pop() is some(gone) {
    after = @without(gone)
    short = @resources().filter(r => job.demand[r] > after.free(r))
    if short.is_empty() { ways.push(gone) }
    next = grants.filter(grant => {
      not gone.has(grant) and short.any(r => after.can_spare(grant, r, own_groups))
    })

    if not after.without(next).fits(job) { continue }
    for grant in next {
      more = gone + [grant]
      if seen.add(more.map(each => each.id).sorted()) { to_try.push(more) }
    }
  }

  ways
}

// The ways to make room for the job at the first step that has any, with no grant to spare.
pub fn Model.first_ways(self, job: Job, own_groups: [Int]) -> List<List<Job>> {
  for depth in 0..=own_groups.size {
    ways = @ways_by_resource(job, own_groups[..depth], @useful_to(job)).filter(gone => {
      gone.all(spared => not @without(gone.filter(other => other != spared)).fits(job))
    })

    whole = ways.filter(gone => @can_make_room(job, own_groups[..depth], gone, []))
    if whole != [] { return whole }
    if ways != [] { return ways }
  }

  []
}

// Whether the rest of these victims would make room for all the claims, without this one.
pub fn Model.is_needless(self, spared: Job, victims: [Job]) -> Bool {
  after = @without(victims.filter(victim => victim != spared))
  claims = @claims()
  @resources().all(r => claims.sum(job => job.demand[r]) <= after.free(r))
}

// Grants all that can be granted, and returns it.
pub fn Model.grant_all(edit self) -> List<Job> {
  var started = List<Job>()
  while @next_grant() is some(job) {
    @stop_waiting(job.id)
    @granted.push(job)
    started.push(job)
  }

  started
}

// When each claim would start, if these grants went at their deadlines and nothing else changed.
pub fn Model.start_times(self, victims: [Job]) -> Map<Int, Moment> {
  var model = Model { ..self, waiting: @claims() }, starts = Map<Int, Moment>()
  for time in victims.filter_map(victim => victim.deadline).sorted() {
    model = model.without(victims.filter(victim => victim.deadline == time))
    for job in model.grant_all() { starts.put(job.id, time) }
  }

  starts
}

// Whether any claim would start sooner for losing this grant as well as the others.
pub fn Model.is_worth_stopping(self, grant: Job, others: [Job]) -> Bool {
  otherwise = @start_times(others)
  @start_times(copy others + [grant]).any((id, time) => {
    if otherwise.get(id) is some(later) { time < later } else { true }
  })
}

pub fn Model.can_meet_minimums(self) -> Bool {
  @resources().all(r => {
    @promised(none, r) <= @capacity[r]
      and every t, tenant in @tenants { @promised(t, r) <= tenant.minimum[r] }
  })
}

// A group's minimum, or at the top, the capacity.
pub fn Model.all_to_promise(self, group: Int?) -> List<Int> {
  if group is some(top) { @tenants[top].minimum } else { @capacity }
}

pub fn Model.promised(self, group: Int?, r: Int) -> Int {
  @members(group).sum(member => @tenants[member].minimum[r])
}
