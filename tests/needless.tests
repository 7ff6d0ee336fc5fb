// Grants that are taken for one claim, when those that are taken for another would do for both.
import fairshare { Amount }
import ./helpers { Cluster, both, cpu, run }

// b holds all 8 processors, as a job of 7 and a later one of 1. With some memory in each job, which
// is within b's minimum, they can only be taken for the sake of the processors.
fn seven_and_one() -> Cluster {
  memory = each(0, 1)
  var cluster = Cluster.new(both(8, 8), 30s)
  cluster.add_tenant("c", minimum: cpu(4))
  cluster.add_tenant("a", minimum: cpu(4))
  cluster.add_tenant("b", minimum: both(0, 8))
  cluster.submit("seven", "b", both(7, Amount(memory)))
  cluster.submit("one", "b", both(1, Amount(memory)))
  _ = run(edit cluster)
  cluster
}

// The same, with all of the processors owed to a.
fn owed_to_a() -> Cluster {
  var cluster = seven_and_one()
  cluster.set_minimum("c", [])
  cluster.set_minimum("a", cpu(8))
  cluster
}

test "a grant isn't given notice if one that's taken for a later claim serves both" {
  var cluster = owed_to_a()
  cluster.submit("small", "a", cpu(1))
  cluster.submit("large", "a", cpu(4))
  expect run(edit cluster) == "!seven@30"
  expect run(edit cluster, 10) == ""
  expect run(edit cluster, 30) == "-seven +small +large"
  expect cluster.status("one") == :granted
}

fn with_two_deadlines() -> Cluster {
  var cluster = owed_to_a()
  cluster.submit("small", "a", cpu(1))
  expect run(edit cluster) == "!one@30"
  cluster.submit("large", "a", cpu(4))
  expect run(edit cluster, 10) == "!seven@40"
  cluster
}

test "an earlier notice stands if it lets a claim start sooner" {
  var cluster = with_two_deadlines()
  expect run(edit cluster, 30) == "-one +small"
  expect run(edit cluster, 40) == "-seven +large"
}

test "a grant isn't revoked if another that's due by then serves both claims" {
  var cluster = with_two_deadlines()
  expect run(edit cluster, 40) == "-seven ~one +small +large"
}

test "an earlier notice stands even if the later claim goes first" {
  var cluster = seven_and_one()
  cluster.submit("small", "a", cpu(1))
  expect run(edit cluster) == "!one@30"
  cluster.submit("large", "c", cpu(4))
  expect run(edit cluster, 10) == "!seven@40"
  expect run(edit cluster, 30) == "-one +small"
  expect run(edit cluster, 40) == "-seven +large"
}

test "a notice is canceled if a later one has the same deadline and serves both claims" {
  var cluster = owed_to_a()
  cluster.submit("small", "a", cpu(1))
  expect run(edit cluster) == "!one@30"
  cluster.submit("large", "a", cpu(4))
  expect run(edit cluster) == "~one !seven@30"
}

test "a notice stands for the claim that's left, and the grant that was left out stays out" {
  var cluster = owed_to_a()
  cluster.submit("small", "a", cpu(1))
  cluster.submit("large", "a", cpu(4))
  expect run(edit cluster) == "!seven@30"
  expect cluster.withdraw("large")
  expect run(edit cluster, 20) == ""
  expect run(edit cluster, 30) == "-seven +small"
}
