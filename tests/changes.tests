// Changing weights, minimums and capacities while requests wait.
import ./helpers { Cluster, cpu, next_deadline, run, submit_many }

// Adds b, which takes 8 cpu as b1 to b8.
fn lend_to_b(edit cluster: Cluster) {
  cluster.add_tenant("b")
  submit_many(edit cluster, "b", 8, cpu(1))
  _ = run(edit cluster)
}

test "a new weight preempts nothing, and counts for the grants that follow" {
  var cluster = Cluster.new(cpu(8), 30s)
  for tenant in ["a", "b"] { cluster.add_tenant(tenant) }
  for tenant in ["a", "b"] { submit_many(edit cluster, tenant, 8, cpu(1)) }
  expect run(edit cluster) == "+a1 +b1 +a2 +b2 +a3 +b3 +a4 +b4"
  cluster.set_weight("a", 3)
  expect run(edit cluster, 10) == ""
  for job in ["b1", "b2", "b3"] { expect cluster.release(job) }
  expect run(edit cluster, 20) == "+b5 +a5 +a6"
}

test "more capacity spares the grants that a claim no longer needs" {
  var cluster = Cluster.new(cpu(8), 30s)
  cluster.add_tenant("a", minimum: cpu(4))
  lend_to_b(edit cluster)
  cluster.submit("a1", "a", cpu(2))
  expect run(edit cluster) == "!b8@30 !b7@30"
  cluster.set_capacity("cpu", 9)
  expect run(edit cluster, 10) == "~b7"
  cluster.set_capacity("cpu", 10)
  expect run(edit cluster, 20) == "+a1 ~b8" and next_deadline(edit cluster, 20) is none
}

test "a larger minimum makes a waiting request a claim, and a smaller one ends that" {
  var cluster = Cluster.new(cpu(8), 30s)
  cluster.add_tenant("a")
  lend_to_b(edit cluster)
  cluster.submit("a1", "a", cpu(2))
  expect run(edit cluster) == ""
  cluster.set_minimum("a", cpu(2))
  expect run(edit cluster, 10) == "!b8@40 !b7@40"
  cluster.set_minimum("a", cpu(1))
  expect run(edit cluster, 20) == "~b8 ~b7" and cluster.status("a1") == :waiting
}

test "a request that the capacity has shrunk under waits until it grows again" {
  var cluster = Cluster.new(cpu(8), 30s)
  cluster.add_tenant("a")
  cluster.submit("L", "a", cpu(6))
  cluster.submit("S", "a", cpu(1))
  cluster.set_capacity("cpu", 4)
  expect run(edit cluster) == "+S" and cluster.status("L") == :waiting
  cluster.set_capacity("cpu", 7)
  expect run(edit cluster, 10) == "+L"
}
