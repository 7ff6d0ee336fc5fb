// Limits that README.md gives. These tests record today's answers, which aren't the best possible.
import ./helpers { Cluster, both, cpu, next_deadline, run, submit_many }

test "a blocked claim shuts out a request for another resource that's free" {
  var cluster = Cluster.new(both(10, 4), 30s)
  cluster.add_tenant("a", minimum: cpu(6))
  cluster.add_tenant("b", minimum: cpu(4))
  cluster.add_tenant("c")
  cluster.submit("b1", "b", cpu(10))
  expect run(edit cluster) == "+b1"
  cluster.submit("a1", "a", cpu(1))
  cluster.submit("c1", "c", both(0, 1))
  expect run(edit cluster) == "?a1"
  expect cluster.withdraw("a1")
  expect run(edit cluster, 10) == "+c1"
}

// b8 has notice until 600 for a claim that has been withdrawn, and the notice is now 30 s.
fn with_a_long_notice_left_over() -> Cluster {
  var cluster = Cluster.new(cpu(8), 600s)
  cluster.add_tenant("a", minimum: cpu(4))
  cluster.add_tenant("b")
  cluster.add_tenant("c", minimum: cpu(1))
  submit_many(edit cluster, "b", 8, cpu(1))
  _ = run(edit cluster)
  cluster.submit("a1", "a", cpu(1))
  expect run(edit cluster) == "!b8@600"
  cluster.set_notice(30s)
  expect cluster.withdraw("a1")
  cluster
}

test "a new claim inherits a long notice after the notice has been shortened" {
  var cluster = with_a_long_notice_left_over()
  cluster.submit("c1", "c", cpu(1))
  expect run(edit cluster, 10) == ""
  expect run(edit cluster, 600) == "-b8 +c1"
}

test "a new claim gets the shorter notice if a call before it has canceled the long one" {
  var cluster = with_a_long_notice_left_over()
  expect run(edit cluster, 10) == "~b8"
  cluster.submit("c1", "c", cpu(1))
  expect run(edit cluster, 10) == "!b8@40"
}

test "a job is stopped for nothing if losing it puts the claim's other grant within a minimum" {
  var cluster = Cluster.new(both(5, 9), 30s)
  cluster.add_tenant("a", minimum: both(2, 4))
  cluster.add_tenant("b", minimum: both(0, 2))
  cluster.add_tenant("c", minimum: both(0, 1))
  for n, demand in [both(0, 1), both(2, 1), both(2, 1)] { cluster.submit("b{n + 1}", "b", demand) }
  cluster.submit("c1", "c", both(0, 5))
  _ = run(edit cluster)
  cluster.submit("a1", "a", both(1, 2))
  cluster.submit("a2", "a", both(1, 0))
  expect run(edit cluster) == "+a2 !b3@30"
  cluster.submit("a3", "a", both(0, 1))
  expect run(edit cluster, 20) == "+a3 !b1@50"
  expect run(edit cluster, 30) == "-b3 ~b1 ?a1" and next_deadline(edit cluster, 30) is none
}

test "a tenant's own small job cancels the notices for its large claim" {
  var cluster = Cluster.new(cpu(8), 30s)
  cluster.add_tenant("a", minimum: cpu(4))
  cluster.add_tenant("b")
  submit_many(edit cluster, "b", 7, cpu(1))
  _ = run(edit cluster)
  cluster.submit("L", "a", cpu(4))
  expect run(edit cluster) == "!b7@30 !b6@30 !b5@30"
  cluster.submit("S", "a", cpu(1))
  expect run(edit cluster, 10) == "+S ~b7 ~b6 ~b5"
  expect cluster.release("S")
  expect run(edit cluster, 15) == "!b7@45 !b6@45 !b5@45"
}
