import fairshare { Amount }
import ./helpers { Cluster, cpu, run, submit_many }

// Of the group's minimum of 6, a is owed 2, but b holds all 6.
fn group_at_its_minimum(outsider_minimum: Amount) -> Cluster {
  var cluster = Cluster.new(cpu(12), 30s)
  cluster.add_tenant("group", minimum: cpu(6))
  cluster.add_tenant("a", parent: "group", minimum: cpu(2))
  cluster.add_tenant("b", parent: "group")
  cluster.add_tenant("outsider", minimum: cpu(outsider_minimum))
  submit_many(edit cluster, "b", 3, cpu(2))
  cluster.submit("outside", "outsider", cpu(6))
  _ = run(edit cluster)
  cluster
}

test "a member gets its minimum back from a sibling when nobody outside has borrowed" {
  var cluster = group_at_its_minimum(6)
  cluster.submit("claim", "a", cpu(2))
  expect run(edit cluster) == "!b3@30"
  expect run(edit cluster, 30) == "-b3 +claim"
  expect cluster.held("group", "cpu") == 6
}

test "a borrower outside goes before anything within the group's minimum" {
  var cluster = group_at_its_minimum(0)
  cluster.submit("claim", "a", cpu(2))
  expect run(edit cluster) == "!outside@30"
}

test "a group's minimum shields members that have none from outsiders" {
  var cluster = group_at_its_minimum(4)
  cluster.add_tenant("c", minimum: cpu(2))
  cluster.submit("claim", "c", cpu(2))
  expect run(edit cluster) == "?claim"
}

test "a group doesn't give up what an outsider's blocked claim would take" {
  var cluster = group_at_its_minimum(4)
  cluster.add_tenant("c", minimum: cpu(2))
  cluster.submit("from c", "c", cpu(2))
  cluster.submit("from a", "a", cpu(2))
  expect run(edit cluster) == "?from c ?from a"
}

test "a request isn't a claim just because its group is about to lose a grant" {
  var cluster = Cluster.new(cpu(10), 30s)
  cluster.add_tenant("group", minimum: cpu(6))
  cluster.add_tenant("a", parent: "group", minimum: cpu(2))
  cluster.add_tenant("b", parent: "group")
  cluster.add_tenant("outsider", minimum: cpu(1))
  cluster.submit("b1", "b", cpu(4))
  cluster.submit("outside", "outsider", cpu(6))
  _ = run(edit cluster)
  cluster.submit("claim", "a", cpu(2))
  cluster.submit("b2", "b", cpu(4))
  expect run(edit cluster) == "!b1@30"
  expect run(edit cluster, 30) == "-b1 +claim ?b2"
}
