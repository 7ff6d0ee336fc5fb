import ./helpers { Cluster, both, cpu, run, submit_many }

// From "Dominant Resource Fairness" by Ghodsi and others, 2011, table 1.
test "the example of the original paper" {
  var cluster = Cluster.new(both(9, 18), 30s)
  cluster.add_tenant("b")
  cluster.add_tenant("a")
  submit_many(edit cluster, "a", 9, both(1, 4))
  submit_many(edit cluster, "b", 9, both(3, 1))
  expect run(edit cluster) == "+b1 +a1 +a2 +b2 +a3"
  expect cluster.held("a", "memory") == 12 and cluster.held("b", "cpu") == 6
  expect cluster.free("cpu") == 0 and cluster.free("memory") == 4
}

test "capacity is shared in proportion to weight" {
  var cluster = Cluster.new(cpu(12), 30s)
  cluster.add_tenant("a", weight: 3)
  cluster.add_tenant("b")
  for tenant in ["a", "b"] { submit_many(edit cluster, tenant, 12, cpu(1)) }
  _ = run(edit cluster)
  expect cluster.held("a", "cpu") == 9 and cluster.held("b", "cpu") == 3
}

test "a group gains nothing by having more members" {
  var cluster = Cluster.new(cpu(12), 30s)
  cluster.add_tenant("group")
  for member in ["a", "b", "c"] { cluster.add_tenant(member, parent: "group") }
  cluster.add_tenant("d")
  for tenant in ["a", "b", "c", "d"] { submit_many(edit cluster, tenant, 12, cpu(1)) }
  _ = run(edit cluster)
  expect ["group", "a", "b", "c", "d"].map(tenant => cluster.held(tenant, "cpu")) == [6, 2, 2, 2, 6]
}

test "a request that doesn't fit holds up nobody, and is granted once it does" {
  var cluster = Cluster.new(cpu(10), 30s)
  cluster.add_tenant("a")
  cluster.add_tenant("b")
  cluster.submit("first", "b", cpu(6))
  expect run(edit cluster) == "+first"
  cluster.submit("large", "a", cpu(5))
  cluster.submit("small", "a", cpu(1))
  cluster.submit("second", "b", cpu(2))
  expect run(edit cluster) == "+small +second"
  expect cluster.free("cpu") == 1 and cluster.status("large") == :waiting
  expect cluster.release("first")
  expect run(edit cluster) == "+large"
}

test "only a waiting request can be withdrawn, and only a grant released" {
  var cluster = Cluster.new(cpu(1), 30s)
  cluster.add_tenant("a")
  submit_many(edit cluster, "a", 4, cpu(1))
  expect run(edit cluster) == "+a1"
  expect not cluster.withdraw("a1")
  expect not cluster.release("a2")
  expect cluster.withdraw("a2")
  expect cluster.release("a1")
  expect cluster.status("a1") is none and cluster.status("a2") is none
  expect run(edit cluster) == "+a3"
}

test "a request that could never be granted or told apart is refused" {
  var cluster = Cluster.new(cpu(4), 30s)
  cluster.add_tenant("group")
  cluster.add_tenant("a", parent: "group")
  expect cluster.submit("job", "nobody", cpu(1)) fails :unknown_tenant
  expect cluster.submit("job", "group", cpu(1)) fails :tenant_has_members
  expect cluster.submit("job", "a", cpu(5)) fails :larger_than_capacity("cpu")
  cluster.submit("job", "a", cpu(4))
  for _ in ["while it waits", "once it's granted"] {
    expect cluster.submit("job", "a", cpu(1)) fails :request_exists
    expect cluster.add_tenant("b", parent: "a") fails :tenant_has_requests
    _ = run(edit cluster)
  }
}
