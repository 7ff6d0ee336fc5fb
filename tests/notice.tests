// Setting the notice while the scheduler runs.
import fairshare { Notice, Reserve }
import ./helpers { Cluster, at, cpu, next_deadline, run, submit_many }

// a is owed 4 cpu, but b holds all 8.
fn lent_to_b() -> Cluster {
  var cluster = Cluster.new(cpu(8), 30s)
  cluster.add_tenant("a", minimum: cpu(4))
  for tenant in ["b", "c"] { cluster.add_tenant(tenant) }
  submit_many(edit cluster, "b", 8, cpu(1))
  _ = run(edit cluster)
  cluster
}

test "the notice can be set and asked for, with no event" {
  var cluster = lent_to_b()
  expect cluster.notice() == 30s
  cluster.set_notice(600s)
  expect cluster.notice() == 600s
  expect next_deadline(edit cluster, 10) is none and cluster.held("b", "cpu") == 8
}

test "a longer notice is given once it's set" {
  var cluster = lent_to_b()
  cluster.set_notice(600s)
  cluster.submit("a1", "a", cpu(1))
  expect run(edit cluster, 10) == "!b8@610"
  for seconds in [40, 609] { expect run(edit cluster, seconds) == "" }
  expect run(edit cluster, 610) == "-b8 +a1"
}

test "the notice that was set last counts" {
  var cluster = lent_to_b()
  cluster.set_notice(600s)
  cluster.set_notice(5s)
  cluster.submit("a1", "a", cpu(2))
  expect run(edit cluster, 10) == "!b8@15 !b7@15"
  expect run(edit cluster, 15) == "-b8 -b7 +a1"
}

test "a notice that's set to 0 still comes in an earlier call than the revocation" {
  var cluster = lent_to_b()
  cluster.set_notice(0s)
  cluster.submit("a1", "a", cpu(1))
  expect run(edit cluster, 10) == "!b8@10"
  expect run(edit cluster, 10) == "-b8 +a1"
}

test "the notice can be set between one preemption and the next" {
  var cluster = lent_to_b()
  cluster.submit("a1", "a", cpu(1))
  expect run(edit cluster, 10) == "!b8@40"
  expect run(edit cluster, 40) == "-b8 +a1"
  cluster.set_notice(120s)
  cluster.submit("a2", "a", cpu(1))
  expect run(edit cluster, 50) == "!b7@170"
  expect run(edit cluster, 169) == ""
  expect run(edit cluster, 170) == "-b7 +a2"
}

test "the notice has no bearing on a reservation" {
  var cluster = lent_to_b()
  cluster.submit("b9", "b", cpu(1))
  expect cluster.release("b1")
  cluster.submit("L", "c", cpu(4), Reserve { patience: 0s, term: 600s })
  expect run(edit cluster, 10) == "[L@610"
  cluster.set_notice(5s)
  expect next_deadline(edit cluster, 20) == at(610)
  cluster.submit("a1", "a", cpu(2))
  expect run(edit cluster, 30) == "!b8@35" and next_deadline(edit cluster, 30) == at(35)
  expect run(edit cluster, 35) == "-b8 +a1"
  expect cluster.status("L") == :reserved(at(610))
}

test "a notice that's running keeps its deadline, whatever is set" {
  var cluster = lent_to_b()
  cluster.submit("a1", "a", cpu(1))
  expect run(edit cluster, 10) == "!b8@40"
  cluster.set_notice(Notice(each(0s, 5s, 600s, Duration.from_seconds(Int.max_value()))))
  expect cluster.status("b8") == :under_notice(at(40))
  for seconds in [10, 15, 39] { expect next_deadline(edit cluster, seconds) == at(40) }
  expect run(edit cluster, 40) == "-b8 +a1"
}

test "a later notice can end first" {
  var cluster = lent_to_b()
  cluster.submit("a1", "a", cpu(1))
  expect run(edit cluster, 10) == "!b8@40"
  cluster.set_notice(5s)
  cluster.submit("a2", "a", cpu(1))
  expect run(edit cluster, 20) == "!b7@25" and next_deadline(edit cluster, 20) == at(25)
  expect run(edit cluster, 25) == "-b7 +a1"
  expect run(edit cluster, 40) == "-b8 +a2"
}

test "a grant that's spared and chosen again gets the notice that's set by then" {
  var cluster = lent_to_b()
  cluster.submit("a1", "a", cpu(1))
  expect run(edit cluster, 10) == "!b8@40"
  cluster.set_notice(5s)
  expect cluster.withdraw("a1") and run(edit cluster, 15) == "~b8"
  cluster.submit("a1", "a", cpu(1))
  expect run(edit cluster, 20) == "!b8@25"
}

// a2 needs the large grant, which would make room for a1 too.
test "a running notice stands only if it ends before the new one that makes it needless" {
  var cluster = Cluster.new(cpu(8), 30s)
  cluster.add_tenant("a", minimum: cpu(4))
  cluster.add_tenant("b")
  cluster.submit("large", "b", cpu(7))
  cluster.submit("small", "b", cpu(1))
  _ = run(edit cluster)
  cluster.submit("a1", "a", cpu(1))
  expect run(edit cluster, 10) == "!small@40"
  (notice, events) = each((5s, "~small !large@25"), (600s, "!large@620"))
  cluster.set_notice(Notice(notice))
  cluster.submit("a2", "a", cpu(3))
  expect run(edit cluster, 20) == events
}
