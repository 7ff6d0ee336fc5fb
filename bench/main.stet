// Times the scheduler on a large cluster. Its argument is the number of requests in each wave.
import fairshare { Amount, Reserve, Scheduler, Weight }
import random
import ./timing { time }

type Cluster = Scheduler<Int, Text, Int>

const departments = 40
const teams_each = 25
const all_teams = departments * teams_each
const half = all_teams / 2

// Departments are numbered below 0, and teams from 0. The minimums add up to the whole capacity.
fn build(size: Amount) -> Cluster {
  var cluster = Cluster.new(of_each(size), 30s)
  for department in 0..departments {
    parent = -1 - department
    cluster.add_tenant(parent, minimum: of_each(Amount(size / departments)))
    for n in 0..teams_each {
      minimum = of_each(Amount(size / departments / teams_each / 2))
      cluster.add_tenant(department * teams_each + n, parent, Weight(1 + n % 3), minimum)
    }
  }

  cluster
}

fn of_each(amount: Amount) -> List<(Text, Amount)> {
  [("cpu", amount), ("memory", amount), ("disk", amount)]
}

// Submits `count` requests for the teams in a range, each of up to `largest` of every resource.
fn submit_wave(
  edit cluster: Cluster,
  first: Int,
  count: Int,
  teams: (Int, Int),
  largest: Int,
  reserve: Reserve? = none,
) {
  var rng = random.new(1)
  for request in first..first + count {
    demand = ["cpu", "memory", "disk"].map(name => (copy name, Amount(1 + rng.below(largest))))
    cluster.submit(request, teams.0 + rng.below(teams.1 - teams.0), demand, reserve)
  }
}

fn main() {
  count = Env.args().first()?.to_int() else 100_000
  time_borrowing(count)
  time_claims_on_siblings(count)
  time_mixed_grants(count)
  time_blocked_claims(count)
  time_small_grant_in_the_way(count)
  time_other_resource_in_the_way(count)
  time_large_requests(count, "no patience", none)
  time_large_requests(count, "with a patience", Reserve { patience: 10s, term: 10s })
  time_shortened_notice(count)
}

// Half of the teams borrow everything, and then the others claim their minimums.
fn time_borrowing(count: Int) {
  var cluster = build(Amount(count * 4))
  submit_wave(edit cluster, 0, count, (0, half), 8)
  time(edit cluster, "half of the teams borrow everything", 0)
  time(edit cluster, "nothing has changed", 1)
  submit_wave(edit cluster, count, count, (half, all_teams), 8)
  time(edit cluster, "the others claim their minimums", 2)
  time(edit cluster, "the notices stand", 3)
  time(edit cluster, "the deadline comes", 32)
  time(edit cluster, "the next deadline comes", 62)
}

// Every department is at its minimum, all of which one of its teams holds.
fn time_claims_on_siblings(count: Int) {
  var cluster = build(Amount(count))
  for request in 0..count {
    cluster.submit(request, request % departments * teams_each, of_each(1))
  }

  _ = cluster.schedule(Moment.epoch())
  submit_wave(edit cluster, count, count, (0, all_teams), 1)
  time(edit cluster, "teams claim from their siblings", 1)
  time(edit cluster, "their deadline comes", 31)
}

// One tenant borrows processors with grants that also use memory within its minimum.
fn time_mixed_grants(count: Int) {
  var cluster = Cluster.new(of_each(Amount(count)), 30s)
  cluster.add_tenant(-1, minimum: [("memory", Amount(count))])
  cluster.add_tenant(0, -1)
  for team in 1..=half {
    cluster.add_tenant(team, minimum: [("cpu", Amount(count / half))])
  }

  for request in 0..count { cluster.submit(request, 0, of_each(1)) }
  _ = cluster.schedule(Moment.epoch())
  for n in 0..count { cluster.submit(count + n, 1 + n % half, [("cpu", 1)]) }
  time(edit cluster, "a borrower is within its minimum of memory", 1)
}

// All the disk is in one grant that can't be taken. Each claim asks for different amounts, and
// could get its processors from thousands of grants.
fn time_blocked_claims(count: Int) {
  var cluster = Cluster.new(of_each(Amount(count)), 30s)
  cluster.add_tenant(-1, minimum: [("disk", 1)])
  cluster.add_tenant(0, minimum: [("memory", Amount(count))])
  cluster.add_tenant(1, minimum: [("cpu", Amount(count)), ("disk", Amount(count - 1))])
  cluster.submit(-1, -1, [("disk", Amount(count))])
  for request in 0..count { cluster.submit(request, 0, [("cpu", 1), ("memory", 1)]) }
  _ = cluster.schedule(Moment.epoch())
  for n in 0..count {
    cluster.submit(count + n, 1, [("cpu", Amount(count - n)), ("disk", 1)])
  }

  time(edit cluster, "every claim is blocked", 1)
}

// The grant that's tried first is too small to help, so every claim passes over it.
fn time_small_grant_in_the_way(count: Int) {
  var cluster = Cluster.new(of_each(Amount(8 * count + 1)), 30s)
  cluster.add_tenant(0)
  cluster.add_tenant(1, minimum: of_each(Amount(8 * count)))
  for request in 0..2 * count { cluster.submit(request, 0, of_each(4)) }
  cluster.submit(-1, 0, of_each(1))
  _ = cluster.schedule(Moment.epoch())
  for n in 0..2 * count { cluster.submit(2 * count + n, 1, of_each(4)) }
  time(edit cluster, "one small grant is in the way", 1)
}

// Each claim needs two resources, and all the grants of one are tried before any of the other.
fn time_other_resource_in_the_way(count: Int) {
  var cluster = Cluster.new(of_each(Amount(count)), 30s)
  cluster.add_tenant(0)
  cluster.add_tenant(1, minimum: of_each(Amount(count)))
  for n in 0..count { cluster.submit(n, 0, [("disk", 1)]) }
  for n in 0..count { cluster.submit(count + n, 0, [("cpu", 1)]) }
  _ = cluster.schedule(Moment.epoch())
  for n in 0..count { cluster.submit(2 * count + n, 1, [("cpu", 1), ("disk", 1)]) }
  time(edit cluster, "grants of another resource are in the way", 1)
}

// A team claims from its sibling, and claims as much again once the notice has been shortened. The
// second lot of grants can't go before the first.
fn time_shortened_notice(count: Int) {
  var cluster = Cluster.new(of_each(Amount(count)), 600s)
  cluster.add_tenant(-1, minimum: of_each(Amount(count)))
  cluster.add_tenant(0, -1)
  cluster.add_tenant(1, -1, minimum: of_each(Amount(count)))
  for request in 0..count { cluster.submit(request, 0, of_each(1)) }
  _ = cluster.schedule(Moment.epoch())
  submit_wave(edit cluster, count, count / 2, (1, 2), 1)
  time(edit cluster, "a long notice is given", 0)
  cluster.set_notice(30s)
  submit_wave(edit cluster, 2 * count, count / 2, (1, 2), 1)
  time(edit cluster, "a short notice is given", 10)
  time(edit cluster, "the short notice ends", 40)
  time(edit cluster, "the long notice runs on", 50)
  time(edit cluster, "the long notice ends", 600)
  time(edit cluster, "the short notice ends again", 630)
}

// Half of the teams wait with requests that are too large for the room that's left, and the others
// have small ones that fit.
fn time_large_requests(count: Int, label: Str, reserve: Reserve?) {
  var cluster = Cluster.new(of_each(Amount(count)), 30s)
  for team in 0..all_teams { cluster.add_tenant(team) }
  cluster.submit(-1, all_teams - 1, of_each(Amount(count / 4)))
  _ = cluster.schedule(Moment.epoch())
  for n in 0..count {
    cluster.submit(n, n % half, of_each(Amount(count * 4 / 5)), reserve)
  }

  time(edit cluster, "{label}, nothing fits", 1)
  submit_wave(edit cluster, count, count / 2, (half, all_teams), 1, reserve)
  time(edit cluster, "{label}, small requests come", 2)
  submit_wave(edit cluster, 2 * count, count / 2, (half, all_teams), 1, reserve)
  time(edit cluster, "{label}, more come 10 s later", 12)
  time(edit cluster, "{label}, another 10 s pass", 22)
}
