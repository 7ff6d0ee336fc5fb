// A claim that waits while other tenants' short jobs come and go.
import fairshare { Amount }
import ./helpers { Cluster, both, cpu, run, submit_many }

// A job that's submitted at `first` and every `period` after, and runs for `length` once it starts.
data Routine { tenant: Text, demand: List<(Text, Amount)>, first: Int, period: Int, length: Int }

// Submits a claim for a at 0, once the first short jobs have started, and returns when it starts.
// Only x's grants may get notice.
fn start_of_claim(
  edit cluster: Cluster,
  claim_demand: [(Text, Amount)],
  routines: [Routine],
) -> Int? {
  var ends = Map<Text, Int>()
  for time in 0..=900 by 5 {
    for routine in routines {
      if ends.get(routine.tenant) == time {
        expect cluster.release(routine.tenant)
        ends.swap_remove(routine.tenant)
        schedule(edit cluster, time)
      }

      if time >= routine.first
          and (time - routine.first) % routine.period == 0
          and cluster.status(routine.tenant) is none {
        cluster.submit(routine.tenant, routine.tenant, routine.demand)
        schedule(edit cluster, time)
      }
    }

    if time == 0 { cluster.submit("claim", "a", claim_demand) }
    schedule(edit cluster, time)
    if cluster.status("claim") == :granted { return time }
    for routine in routines {
      if cluster.status(routine.tenant) == :granted {
        _ = ends.get_or_insert(routine.tenant, time + routine.length)
      }
    }
  }

  none
}

fn schedule(edit cluster: Cluster, time: Int) {
  for word in run(edit cluster, time).words() {
    expect word.starts_with("!x") or not word.starts_with("!")
  }
}

// a is owed all but the 1 cpu that's b's and the 1 memory that's c's. x holds these grants.
fn lent_to_x(
  capacity: Amount,
  x_minimum: Amount,
  grants: [List<(Text, Amount)>],
  group: Text? = none,
) -> Cluster {
  var cluster = Cluster.new(both(capacity, capacity), 30s)
  if group is some(name) { cluster.add_tenant(name, minimum: both(capacity, capacity)) }
  owed = Amount(capacity - x_minimum - 1)
  cluster.add_tenant("a", group, minimum: both(owed, owed))
  cluster.add_tenant("b", group, minimum: both(1, 0))
  cluster.add_tenant("c", group, minimum: both(0, 1))
  cluster.add_tenant("x", group, minimum: both(x_minimum, x_minimum))
  for n, demand in grants { cluster.submit("x{n + 1}", "x", demand) }
  _ = run(edit cluster)
  cluster
}

test "short jobs that take turns don't keep a claim from its minimum" {
  var cluster = lent_to_x(3, 0, [both(1, 0), both(0, 1)])
  routines = [
    Routine { tenant: "b", demand: both(1, 0), first: 0, period: 30, length: 20 },
    Routine { tenant: "c", demand: both(0, 1), first: 15, period: 30, length: 20 },
  ]

  expect start_of_claim(edit cluster, both(2, 2), routines) is some(start) and start <= 120
}

test "the first grant that a claim turns out not to need is spared at once" {
  var cluster = Cluster.new(cpu(8), 30s)
  cluster.add_tenant("a", minimum: cpu(4))
  cluster.add_tenant("b")
  submit_many(edit cluster, "b", 8, cpu(1))
  _ = run(edit cluster)
  cluster.submit("claim", "a", cpu(2))
  expect run(edit cluster) == "!b8@30 !b7@30"
  expect cluster.release("b1") and run(edit cluster, 10) == "~b7"
  expect run(edit cluster, 30) == "-b8 +claim"
}
