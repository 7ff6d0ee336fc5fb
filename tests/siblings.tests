// Members of several groups that claim from their siblings at once.
import fairshare { Amount }
import ./helpers { Cluster, both, cpu, run, submit_many }

// g and h are owed their groups' whole minimums, which their siblings g0 and h0 hold.
fn two_groups(held: [(Text, Text, Amount)]) -> Cluster {
  var cluster = Cluster.new(cpu(6), 30s)
  for (group, member, minimum) in [("G", "g", 2), ("H", "h", 4)] {
    cluster.add_tenant(group, minimum: cpu(Amount(minimum)))
    cluster.add_tenant("{member}0", parent: group)
    cluster.add_tenant(member, parent: group, minimum: cpu(Amount(minimum)))
  }

  submit_all(edit cluster, held)
  _ = run(edit cluster)
  cluster
}

fn submit_all(edit cluster: Cluster, jobs: [(Text, Text, Amount)]) {
  for (request, tenant, cpus) in jobs { cluster.submit(request, tenant, cpu(cpus)) }
}

test "claims on siblings that can't all be served at once are served in turn" {
  var cluster = two_groups([("x1", "g0", 2), ("y1", "h0", 3), ("y2", "h0", 1)])
  submit_all(edit cluster, [("x2", "g0", 1), ("g1", "g", 1), ("h1", "h", 2), ("h2", "h", 2)])
  expect run(edit cluster) == "!x1@30 ?h1 ?h2"
  expect run(edit cluster, 30).starts_with("-x1 +g1")
  _ = run(edit cluster, 60)
  expect cluster.status("h1") == :granted and cluster.status("h2") == :granted
}

test "a notice for a claim on a sibling runs to its end, whether or not I ask meanwhile" {
  var cluster = two_groups([("x1", "g0", 1), ("x2", "g0", 1), ("y", "h0", 3)])
  submit_all(edit cluster, [("g1", "g", 2), ("h1", "h", 4), ("h2", "h", 2)])
  expect run(edit cluster) == "!x2@30 ?h1 ?h2"
  for _ in 0..each(0, 2) { expect run(edit cluster, 10) == "?h1 ?h2" }
  expect run(edit cluster, 30).starts_with("-x2 +g1")
  _ = run(edit cluster, 60)
  expect cluster.status("h1") == :granted
}

test "the first call gives claims on siblings the notices that asking again would" {
  var cluster = Cluster.new(both(5, 15), 30s)
  cluster.add_tenant("P", weight: 3, minimum: both(3, 11))
  cluster.add_tenant("Q", weight: 5, minimum: both(2, 4))
  cluster.add_tenant("a", parent: "P", weight: 2, minimum: both(2, 8))
  cluster.add_tenant("b", parent: "P", minimum: both(1, 3))
  cluster.add_tenant("c", parent: "Q", weight: 3, minimum: both(1, 2))
  cluster.add_tenant("d", parent: "Q", weight: 2)
  for n, demand in [both(1, 0), both(1, 1), both(0, 2), both(1, 5), both(0, 3), both(0, 2)] {
    cluster.submit("a{n + 1}", "a", demand)
  }

  cluster.submit("d1", "d", both(2, 2))
  _ = run(edit cluster)
  cluster.submit("d2", "d", both(1, 1))
  cluster.submit("d3", "d", both(0, 2))
  expect run(edit cluster) == "!a6@30"
  cluster.submit("b1", "b", both(0, 3))
  expect run(edit cluster) == "!a5@30"
  cluster.submit("c1", "c", both(1, 0))
  expect run(edit cluster) == "~a6 ~a5 !a4@30"
  expect run(edit cluster) == ""
  _ = run(edit cluster, 30)
  expect cluster.status("b1") == :granted and cluster.status("c1") == :granted
}

// Whichever five of b's twenty like grants were taken, b's waiting job would get their memory. But
// the odd grant has too little memory for that job to be a claim. Each try uses up 30 of the limit.
test "like grants aren't tried in every combination, on the way to one that would do" {
  var cluster = Cluster.new(both(26, 23), 30s, search_limit: 200)
  cluster.add_tenant("group", minimum: both(26, 23))
  cluster.add_tenant("b", parent: "group", weight: 1000, minimum: both(20, 21))
  cluster.add_tenant("a", parent: "group", minimum: both(6, 1))
  cluster.add_tenant("c", parent: "group", minimum: both(0, 1))
  cluster.submit("odd", "b", both(5, 1))
  submit_many(edit cluster, "b", 20, both(1, 1))
  cluster.submit("a1", "a", both(1, 0))
  cluster.submit("c1", "c", both(0, 2))
  _ = run(edit cluster)
  cluster.submit("claim", "a", both(5, 1))
  cluster.submit("waiting", "b", both(0, 5))
  expect run(edit cluster) == "!odd@30"
  expect run(edit cluster, 30) == "-odd +claim"
}
