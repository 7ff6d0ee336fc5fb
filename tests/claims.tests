import ./helpers { Cluster, both, cpu, run, submit_many }

test "claims within a minimum go before a smaller share" {
  var cluster = Cluster.new(cpu(6), 30s)
  cluster.add_tenant("a")
  cluster.add_tenant("b", minimum: cpu(3))
  for tenant in ["a", "b"] { submit_many(edit cluster, tenant, 6, cpu(1)) }
  expect run(edit cluster) == "+b1 +b2 +b3 +a1 +a2 +a3"
}

test "a minimum that nobody claims is lent out" {
  var cluster = Cluster.new(cpu(6), 30s)
  cluster.add_tenant("a")
  cluster.add_tenant("b", minimum: cpu(6))
  cluster.submit("all", "a", cpu(6))
  expect run(edit cluster) == "+all"
}

test "a claim that doesn't fit yet shuts others out until it's served" {
  var cluster = Cluster.new(cpu(10), 30s)
  cluster.add_tenant("a", minimum: cpu(6))
  cluster.add_tenant("b", minimum: cpu(1))
  cluster.add_tenant("c")
  cluster.submit("long", "b", cpu(8))
  expect run(edit cluster) == "+long"
  cluster.submit("claim", "a", cpu(6))
  cluster.submit("small", "c", cpu(1))
  expect run(edit cluster) == "?claim"
  expect cluster.release("long")
  expect run(edit cluster) == "+claim +small"
}

test "a request is a claim only if it's within the minimum in all that it asks for" {
  var cluster = Cluster.new(both(10, 10), 30s)
  cluster.add_tenant("a")
  cluster.add_tenant("b", minimum: both(4, 1))
  cluster.submit("plain", "a", cpu(1))
  cluster.submit("beyond", "b", both(1, 2))
  expect run(edit cluster) == "+plain +beyond"

  // Being over its minimum of memory doesn't stop b from claiming processors.
  cluster.submit("later", "a", cpu(1))
  cluster.submit("claim", "b", cpu(3))
  expect run(edit cluster) == "+claim +later"
}

test "members' own claims go first, and then any member can claim the rest of the group's" {
  var cluster = Cluster.new(cpu(6), 30s)
  cluster.add_tenant("a")
  cluster.add_tenant("group", minimum: cpu(4))
  cluster.add_tenant("b", parent: "group")
  cluster.add_tenant("c", parent: "group", minimum: cpu(2))
  cluster.submit("beyond", "b", cpu(3))
  for tenant in ["a", "b", "c"] { submit_many(edit cluster, tenant, 6, cpu(1)) }
  expect run(edit cluster) == "+c1 +c2 +b1 +b2 +a1 +a2"
}
