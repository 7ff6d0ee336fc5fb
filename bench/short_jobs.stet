// Times a large claim that short jobs keep setting back, and a large cluster whose jobs obey their
// notices. Its argument is the number of grants.
import fairshare { Amount, Scheduler }
import ./timing { time }

type Cluster = Scheduler<Text, Text, Int>

fn both(cpus: Int, memory: Int) -> List<(Text, Amount)> {
  [("cpu", Amount(cpus)), ("memory", Amount(memory))]
}

fn main() {
  count = Env.args().first()?.to_int() else 100_000
  time_firm_notices(count / 2, "among outsiders", none)
  time_firm_notices(count / 2, "among siblings", "all")
  time_obeying(count)
}

// x holds `half` grants of each resource. a's claim needs one lot while b's job runs, and the other
// while c's does.
fn time_firm_notices(half: Int, label: Str, group: Text?) {
  var cluster = Cluster.new(both(3 * half, 3 * half), 30s)
  if group is some(name) { cluster.add_tenant(name, minimum: both(3 * half, 3 * half)) }
  cluster.add_tenant("a", group, minimum: both(2 * half, 2 * half))
  cluster.add_tenant("b", group, minimum: both(half, 0))
  cluster.add_tenant("c", group, minimum: both(0, half))
  cluster.add_tenant("x", group)
  for n in 0..2 * half { cluster.submit(n, "x", both(n % 2, 1 - n % 2)) }
  cluster.submit(-2, "b", both(half, 0))
  _ = cluster.schedule(Moment.epoch())
  cluster.submit(-1, "a", both(2 * half, 2 * half))
  for seconds in 0..=120 by 5 {
    match seconds % 30 {
      0 if seconds > 0 => cluster.submit(-2, "b", both(half, 0))
      5 => _ = cluster.release(-3)
      15 => cluster.submit(-3, "c", both(0, half))
      20 => _ = cluster.release(-2)
      10 | 25 => continue
      else => {}
    }

    time(edit cluster, "{label}, at {seconds}", seconds)
    if cluster.status(-1) == :granted { return }
  }

  panic("the claim was put off")
}

// Each of a's grants is taken for its processor.
fn time_obeying(count: Int) {
  var cluster = Cluster.new(both(count, count), 30s)
  cluster.add_tenant("a", minimum: both(0, count))
  cluster.add_tenant("b", minimum: both(count, 0))
  for n in 0..count { cluster.submit(n, "a", both(1, 1)) }
  _ = cluster.schedule(Moment.epoch())
  for n in 0..count { cluster.submit(count + n, "b", both(1, 0)) }
  time(edit cluster, "every grant gets notice", 0)
  for n in 0..count { _ = cluster.release(n) }
  time(edit cluster, "they all obey", 10)
}
