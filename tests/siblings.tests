// Members of several groups that claim from their siblings at once.
import fairshare { Amount }
import ./helpers { Cluster, cpu, run }

// g and h are owed their groups' whole minimums, which their siblings g0 and h0 hold.
fn two_groups(held: [(Text, Text, Amount)]) -> Cluster {
  var cluster = Cluster.new(cpu(6), 30s)
  for (group, member, minimum) in [("G", "g", 2), ("H", "h", 4)] {
    cluster.add_tenant(group, minimum: cpu(Amount(minimum)))
    cluster.add_tenant("{member}0", parent: group)
    cluster.add_tenant(member, parent: group, minimum: cpu(Amount(minimum)))
  }

  submit_all(edit cluster, held)
  _ = run(edit cluster)
  cluster
}

fn submit_all(edit cluster: Cluster, jobs: [(Text, Text, Amount)]) {
  for (request, tenant, cpus) in jobs { cluster.submit(request, tenant, cpu(cpus)) }
}

test "claims that can't all be served at once are served in turn" {
  var cluster = two_groups([("x1", "g0", 2), ("y1", "h0", 3), ("y2", "h0", 1)])
  submit_all(edit cluster, [("x2", "g0", 1), ("g1", "g", 1), ("h1", "h", 2), ("h2", "h", 2)])
  expect run(edit cluster) == "!x1@30 ?h1 ?h2"
  expect run(edit cluster, 30).starts_with("-x1 +g1")
  _ = run(edit cluster, 60)
  expect cluster.status("h1") == :granted and cluster.status("h2") == :granted
}
