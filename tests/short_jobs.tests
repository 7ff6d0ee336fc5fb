// A claim that waits while other tenants' short jobs come and go.
import fairshare { Amount }
import random
import ./helpers { Cluster, both, cpu, run, submit_many }

// A job that's submitted at `first` and every `period` after, and runs for `length` once it starts.
data Routine { tenant: Text, demand: List<(Text, Amount)>, first: Int, period: Int, length: Int }

// A claim is `starved` if it neither starts in a quarter of an hour, nor is listed as blocked in
// the last five minutes.
type Fate = started(Int) | blocked | starved

// Submits a claim for a at 0, once the first short jobs have started.
fn fate_of_claim(edit cluster: Cluster, demand: [(Text, Amount)], routines: [Routine]) -> Fate {
  var ends = Map<Text, Int>(), fate = Fate.starved
  for time in 0..=900 by 5 {
    var words = List<Text>()
    for routine in routines {
      if ends.get(routine.tenant) == time and cluster.release(routine.tenant) {
        ends.swap_remove(routine.tenant)
        words.push(run(edit cluster, time))
      }

      is_time = time >= routine.first and (time - routine.first) % routine.period == 0
      if is_time and cluster.status(routine.tenant) is none {
        cluster.submit(routine.tenant, routine.tenant, routine.demand)
        words.push(run(edit cluster, time))
      }
    }

    if time == 0 { cluster.submit("claim", "a", demand) }
    words.push(run(edit cluster, time))
    for word in words.join(" ").words() {
      expect word.starts_with("!x") or not word.starts_with("!")
      if word == "?claim" and time >= 600 { fate = :blocked }
    }

    if cluster.status("claim") == :granted { return :started(time) }
    for routine in routines {
      if cluster.status(routine.tenant) == :granted {
        _ = ends.get_or_insert(routine.tenant, time + routine.length)
      }
    }
  }

  fate
}

// a is owed all but the 1 cpu that's b's and the 1 memory that's c's. x holds these grants.
fn lent_to_x(
  capacity: Amount,
  x_minimum: Amount,
  grants: [List<(Text, Amount)>],
  group: Text? = none,
) -> Cluster {
  var cluster = Cluster.new(both(capacity, capacity), 30s)
  if group is some(name) { cluster.add_tenant(name, minimum: both(capacity, capacity)) }
  owed = Amount(capacity - x_minimum - 1)
  cluster.add_tenant("a", group, minimum: both(owed, owed))
  cluster.add_tenant("b", group, minimum: both(1, 0))
  cluster.add_tenant("c", group, minimum: both(0, 1))
  cluster.add_tenant("x", group, minimum: both(x_minimum, x_minimum))
  for n, demand in grants { cluster.submit("x{n + 1}", "x", demand) }
  _ = run(edit cluster)
  cluster
}

fn taking_turns() -> List<Routine> {
  [
    Routine { tenant: "b", demand: both(1, 0), first: 0, period: 30, length: 20 },
    Routine { tenant: "c", demand: both(0, 1), first: 15, period: 30, length: 20 },
  ]
}

test "short jobs that take turns don't keep a claim from its minimum" {
  var cluster = lent_to_x(3, 0, [both(1, 0), both(0, 1)], each(none, some("all")))
  expect fate_of_claim(edit cluster, both(2, 2), taking_turns()) is :started(start) and start <= 120
}

// The short jobs have any rhythm, the borrower's grants any shape, and all may be in one group.
test "a claim is served or listed as blocked, however short jobs come and go" (seed: u64) {
  set_time_limit(120s)
  check_short_jobs(seed)
}

fn check_short_jobs(seed: u64) {
  var rng = random.new(seed)
  x_minimum = Amount(rng.below(2))
  held = Amount(1 + 2 * x_minimum + rng.below(2))
  var cpus: Int = held, memory: Int = held, grants = List<List<(Text, Amount)>>()
  while cpus + memory > 0 {
    (c, m) = (rng.below(min(cpus, 2) + 1), rng.below(min(memory, 2) + 1))
    if c + m > 0 { grants.push(both(Amount(c), Amount(m))) }
    cpus -= c
    memory -= m
  }

  capacity = Amount(held + 2 + rng.below(2))
  var cluster = lent_to_x(capacity, x_minimum, grants, if rng.below(2) == 0 { "all" } else { none })
  period = 5 * (3 + rng.below(10))
  routines = [("b", both(1, 0)), ("c", both(0, 1))].map(((tenant, demand)) => {
    first = if tenant == "b" { 0 } else { 5 * rng.below(period / 5) }
    Routine { tenant, demand, first, period, length: 5 + 5 * rng.below(min(period / 5, 6)) }
  })

  size = Amount(capacity - x_minimum - 1 - rng.below(2))
  expect fate_of_claim(edit cluster, both(size, size), routines) != :starved
}

// x can lose either grant but not both. The first makes room while b runs, and the second while c
// does.
test "a claim is served even if short jobs have it need each of two grants in turn" {
  var cluster = lent_to_x(5, 1, [both(2, 1), both(1, 2)])
  routines = [
    Routine { tenant: "b", demand: both(1, 0), first: 0, period: 40, length: 15 },
    Routine { tenant: "c", demand: both(0, 1), first: 20, period: 40, length: 15 },
  ]

  expect fate_of_claim(edit cluster, both(3, 3), routines) is :started(start) and start <= 180
}

// x1 has a firm notice until 60, though b's job has ended. x2 has one until 75.
fn with_firm_notices() -> Cluster {
  var cluster = lent_to_x(3, 0, [both(1, 0)])
  cluster.set_capacity("memory", 4)
  cluster.submit("x2", "x", both(0, 2))
  expect run(edit cluster) == "+x2"
  cluster.submit("b1", "b", both(1, 0))
  expect run(edit cluster) == "+b1"
  cluster.submit("claim", "a", both(2, 2))
  expect run(edit cluster) == "!x1@30"
  cluster.submit("c1", "c", both(0, 1))
  expect run(edit cluster, 15) == "+c1 !x2@45"
  expect cluster.release("b1") and run(edit cluster, 20) == "~x1"
  cluster.submit("b2", "b", both(1, 0))
  expect run(edit cluster, 30) == "+b2 !x1@60"

  // This one was given before the first sparing.
  expect cluster.release("c1") and run(edit cluster, 35) == "~x2"
  cluster.submit("c2", "c", both(0, 1))
  expect run(edit cluster, 45) == "+c2 !x2@75"
  expect cluster.release("b2") and run(edit cluster, 50) == ""
  cluster
}

test "a firm notice is carried out, though its room is free for the moment" {
  var cluster = with_firm_notices()
  expect run(edit cluster, 60) == "-x1"
  expect run(edit cluster, 75) == "-x2 +claim"
}

test "a firm notice ends if the claim starts without it, even at its deadline" {
  var cluster = with_firm_notices()
  expect cluster.release("c2")
  expect run(edit cluster, 55 + 5 * each(0, 1)).words().list().sorted() == ["+claim", "~x1", "~x2"]
}

test "a firm notice ends with its claim, and doesn't pass to a new one of the same name" {
  var cluster = with_firm_notices()
  expect cluster.withdraw("claim")
  cluster.submit("claim", "a", both(2, 2))
  expect run(edit cluster, 55) == "~x1"
}

test "a firm notice ends if its claim is blocked" {
  var cluster = with_firm_notices()
  cluster.set_minimum("x", both(0, 1))
  expect run(edit cluster, 55) == "~x2 ~x1 ?claim"
}

test "a firm notice ends if a minimum forbids it" {
  var cluster = with_firm_notices()
  cluster.set_minimum("b", [])
  cluster.set_minimum("x", both(1, 0))
  expect run(edit cluster, 55) == "~x1"
}

test "the first grant that a claim turns out not to need is spared at once" {
  var cluster = Cluster.new(cpu(8), 30s)
  cluster.add_tenant("a", minimum: cpu(4))
  cluster.add_tenant("b")
  submit_many(edit cluster, "b", 8, cpu(1))
  _ = run(edit cluster)
  cluster.submit("claim", "a", cpu(2))
  expect run(edit cluster) == "!b8@30 !b7@30"
  expect cluster.release("b1") and run(edit cluster, 10) == "~b7"
  expect run(edit cluster, 30) == "-b8 +claim"
}

// This is one of README.md's limits. The minimum, the full notice and the order of grants win.
test "a claim is still put off if each short job's end puts the borrower within a minimum" {
  var cluster = Cluster.new(both(3, 3), 30s)
  cluster.add_tenant("a", minimum: both(2, 2))
  for (tenant, demand) in [("b", both(1, 0)), ("c", both(0, 1))] {
    cluster.add_tenant("{tenant}'s group", minimum: demand)
    cluster.add_tenant(tenant, "{tenant}'s group", minimum: demand)
    cluster.add_tenant("x{tenant}", "{tenant}'s group")
    cluster.submit("x{tenant}", "x{tenant}", demand)
  }

  expect run(edit cluster) == "+xb +xc"
  expect fate_of_claim(edit cluster, both(2, 2), taking_turns()) == :starved
}
