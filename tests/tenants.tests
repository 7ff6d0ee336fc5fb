import ./helpers { Cluster, both, cpu, run }

test "top-level minimums may use all of the capacity, but no more" {
  var cluster = Cluster.new(both(10, 20), 30s)
  cluster.add_tenant("a", minimum: [("cpu", 6), ("memory", 15)])
  expect cluster.add_tenant("b", minimum: [
    ("cpu", 4),
    ("memory", 6),
  ]) fails :minimums_cannot_be_met("memory")

  expect cluster.add_tenant("b", minimum: [("cpu", 4), ("memory", 5)]) succeeds
}

test "a member's minimum is carved out of its group's" {
  var cluster = Cluster.new(both(10, 20), 30s)
  cluster.add_tenant("group", minimum: [("cpu", 6)])
  cluster.add_tenant("a", parent: "group", minimum: [("cpu", 4)])
  expect cluster.add_tenant("b", parent: "group", minimum: [
    ("cpu", 3),
  ]) fails :minimums_cannot_be_met("cpu")

  expect cluster.add_tenant("b", parent: "group", minimum: [("cpu", 2)]) succeeds
  expect cluster.add_tenant("outsider", minimum: [("cpu", 4)]) succeeds
}

test "minimums whose total would overflow are refused" {
  most = Int.max_value()
  var cluster = Cluster.new([("bytes", most)], 30s)
  cluster.add_tenant("a", minimum: [("bytes", most)])
  expect cluster.add_tenant("b", minimum: [("bytes", most)]) fails :minimums_cannot_be_met("bytes")
}

test "unknown and repeated names are refused" {
  expect Cluster.new([("cpu", 1), ("cpu", 2)], 30s) fails :repeated_resource("cpu")
  var cluster = Cluster.new(both(10, 20), 30s)
  cluster.add_tenant("a")
  expect cluster.add_tenant("a") fails :tenant_exists
  expect cluster.add_tenant("b", parent: "b") fails :unknown_tenant
  expect cluster.add_tenant("b", minimum: [("gpu", 1)]) fails :unknown_resource("gpu")
  expect cluster.add_tenant("b", minimum: [("cpu", 0), ("cpu", 1)]) fails :repeated_resource("cpu")
}

test "a changed minimum has to cover its members' and fit beside its siblings'" {
  var cluster = Cluster.new(cpu(10), 30s)
  cluster.add_tenant("group", minimum: cpu(6))
  cluster.add_tenant("a", parent: "group", minimum: cpu(4))
  cluster.add_tenant("b", minimum: cpu(3))
  expect cluster.set_minimum("group", cpu(each(3, 8))) fails :minimums_cannot_be_met("cpu")
  expect cluster.set_minimum("group", cpu(4)) succeeds
  expect cluster.set_minimum("b", cpu(6)) succeeds
}

test "capacity can't shrink under the minimums or what's held" {
  var cluster = Cluster.new(cpu(10), 30s)
  cluster.add_tenant("a", minimum: cpu(4))
  expect cluster.set_capacity("cpu", 3) fails :minimums_cannot_be_met("cpu")
  cluster.submit("job", "a", cpu(6))
  expect run(edit cluster) == "+job"
  expect cluster.set_capacity("cpu", 5) fails :capacity_in_use("cpu")
  cluster.set_capacity("cpu", 6)
  expect cluster.free("cpu") == 0
}

test "a refusal names the resource that's at fault" {
  var cluster = Cluster.new(both(10, 20), 30s)
  cluster.add_tenant("a")
  expect cluster.submit("job", "a", both(10, 21)) fails :larger_than_capacity("memory")
  expect cluster.set_minimum("a", both(10, 21)) fails :minimums_cannot_be_met("memory")
  expect cluster.set_capacity("gpu", 1) fails :unknown_resource("gpu")
  expect cluster.held("a", "gpu") fails :unknown_resource("gpu")
  expect cluster.submit("job", "a", both(10, 20)) succeeds
}

test "a tenant whose only grant is under notice can't be given members" {
  var cluster = Cluster.new(cpu(1), 30s)
  cluster.add_tenant("a", minimum: cpu(1))
  cluster.add_tenant("b")
  cluster.submit("loan", "b", cpu(1))
  _ = run(edit cluster)
  cluster.submit("claim", "a", cpu(1))
  expect run(edit cluster) == "!loan@30"
  expect cluster.add_tenant("member", parent: "b") fails :tenant_has_requests
  expect run(edit cluster, 30) == "-loan +claim"
  expect cluster.add_tenant("member", parent: "b") succeeds
}
