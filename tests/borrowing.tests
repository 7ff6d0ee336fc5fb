// Grants that are beyond a minimum in one resource, and within it in another.
import fairshare { Amount }
import ./helpers { Cluster, both, cpu, run, submit_many }

test "a borrower that uses little memory gives back the processors that it borrowed" {
  var cluster = Cluster.new(both(8, 32), 30s)
  for tenant in ["a", "b"] { cluster.add_tenant(tenant, minimum: both(4, 16)) }
  submit_many(edit cluster, "a", 8, both(1, 1))
  _ = run(edit cluster)
  submit_many(edit cluster, "b", 5, both(1, 1))
  expect run(edit cluster) == "!a8@30 !a7@30 !a6@30 !a5@30"
  expect run(edit cluster, 29) == ""
  expect run(edit cluster, 30) == "-a8 -a7 -a6 -a5 +b1 +b2 +b3 +b4"
  for n in 5..=8 { cluster.submit("a{n}", "a", both(1, 1)) }
  expect run(edit cluster, 30) == ""
  expect cluster.status("b5") == :waiting and cluster.status("a5") == :waiting
}

test "grants that leave every minimum whole go first" {
  var cluster = Cluster.new([("cpu", 8), ("gpu", 1)], 30s)
  cluster.add_tenant("a", minimum: [("cpu", 4), ("gpu", 1)])
  cluster.add_tenant("b", minimum: cpu(4))
  submit_many(edit cluster, "a", 7, cpu(1))
  cluster.submit("training", "a", [("cpu", 1), ("gpu", 1)])
  _ = run(edit cluster)
  cluster.submit("claim", "b", cpu(4))
  expect run(edit cluster) == "!a7@30 !a6@30 !a5@30 !a4@30"
}

test "a grant isn't taken for the sake of a resource that isn't short" {
  var cluster = Cluster.new([("cpu", 8), ("disk", 100)], 30s)
  for tenant in ["a", "b"] { cluster.add_tenant(tenant, minimum: cpu(2)) }
  cluster.add_tenant("c", minimum: cpu(4))
  submit_many(edit cluster, "a", 2, [("cpu", 1), ("disk", 1)])
  cluster.submit("large", "b", cpu(6))
  _ = run(edit cluster)
  cluster.submit("claim", "c", cpu(1))
  expect run(edit cluster) == "?claim"
}

test "a group keeps its minimum of the resource that a member's grant would be taken for" {
  var cluster = Cluster.new(both(10, 40), 30s)
  for tenant in ["e", "g"] { cluster.add_tenant(tenant, minimum: both(4, 16)) }
  cluster.add_tenant("f", minimum: both(2, 8))
  cluster.add_tenant("z", parent: "e")
  submit_many(edit cluster, "z", 4, both(1, 1))
  cluster.submit("large", "f", both(6, 6))
  _ = run(edit cluster)
  cluster.submit("claim", "g", both(1, 1))
  expect run(edit cluster) == "?claim"
}

test "an outsider gives back one resource before a group gives up any of its minimum" {
  var cluster = Cluster.new(both(16, 64), 30s)
  for tenant in ["d", "e"] { cluster.add_tenant(tenant, minimum: both(8, 32)) }
  for member in ["x", "y"] {
    cluster.add_tenant(member, parent: "d", minimum: both(4, 16))
  }

  submit_many(edit cluster, "e", 10, both(1, 1))
  submit_many(edit cluster, "x", 6, both(1, 4))
  _ = run(edit cluster)
  cluster.submit("claim", "y", both(2, 8))
  expect run(edit cluster) == "!e10@30 !e9@30"
  expect run(edit cluster, 30) == "-e10 -e9 +claim"
}

test "different grants may be taken for different resources" {
  var cluster = Cluster.new(both(8, 32), 30s)
  for tenant in ["a", "b"] { cluster.add_tenant(tenant, minimum: both(2, 8)) }
  cluster.add_tenant("c", minimum: both(4, 16))
  submit_many(edit cluster, "a", 6, both(1, 1))
  submit_many(edit cluster, "b", 2, both(1, 13))
  _ = run(edit cluster)
  cluster.submit("claim", "c", both(2, 8))
  expect run(edit cluster) == "!a6@30 !b2@30"
  expect run(edit cluster, 30) == "-a6 -b2 +claim"
}

test "grants are tried in another order, if one can only go while its resource is still short" {
  var cluster = Cluster.new(both(3, 6), 30s)
  cluster.add_tenant("a", minimum: both(0, 2))
  cluster.add_tenant("b", minimum: both(1, 0))
  cluster.add_tenant("c", minimum: both(2, 3))
  cluster.add_tenant("d", minimum: both(0, 1))
  submit_many(edit cluster, "a", 2, both(1, 1))
  cluster.submit("b1", "b", both(1, 1))
  cluster.submit("large", "d", both(0, 3))
  _ = run(edit cluster)

  // b1 is tried before a1, but then no more processors would be needed.
  cluster.submit("claim", "c", both(2, 3))
  expect run(edit cluster) == "!a1@30 !a2@30 !b1@30"
  expect run(edit cluster, 30) == "-a1 -a2 -b1 +claim"
}

test "once enough of a resource is freed, no more grants are taken for it" {
  var cluster = Cluster.new(both(8, 32), 30s)
  cluster.add_tenant("a", minimum: both(4, 16))
  cluster.add_tenant("b", minimum: both(4, 8))
  cluster.add_tenant("c", minimum: both(0, 8))
  submit_many(edit cluster, "a", 8, both(1, 1))
  cluster.submit("large", "c", both(0, 24))
  _ = run(edit cluster)
  cluster.submit("claim", "b", both(1, 2))
  expect run(edit cluster) == "?claim"
}

test "a sibling gives back one resource before a smaller group gives up any of its minimum" {
  var cluster = Cluster.new(both(4, 16), 30s)
  cluster.add_tenant("department", minimum: both(4, 16))
  for team in ["s", "t"] {
    cluster.add_tenant(team, parent: "department", minimum: both(2, 8))
  }

  cluster.add_tenant("x", parent: "t")
  cluster.add_tenant("y", parent: "t", minimum: both(1, 4))
  submit_many(edit cluster, "s", 3, both(1, 1))
  cluster.submit("x1", "x", both(1, 1))
  _ = run(edit cluster)
  cluster.submit("claim", "y", both(1, 1))
  expect run(edit cluster) == "!s3@30"
  expect run(edit cluster, 30) == "-s3 +claim"
}

test "what one claim leaves over may let the next leave every minimum whole" {
  var cluster = Cluster.new(both(7, 8), 30s)
  cluster.add_tenant("a", minimum: cpu(6))
  cluster.add_tenant("b", minimum: both(0, 8))
  cluster.add_tenant("c")
  cluster.submit("plain", "c", cpu(1))
  for (name, cpus) in [("older", 2), ("newer", 4)] {
    cluster.submit(name, "b", both(Amount(cpus), 1))
  }

  _ = run(edit cluster)
  cluster.submit("first", "a", cpu(2))
  cluster.submit("second", "a", cpu(3))
  expect run(edit cluster) == "!newer@30 !plain@30"
}
