import fairshare { Amount }
import ./helpers { Cluster, at, both, cpu, run, submit_many }

// b, whose minimum is 4, has borrowed all 10 processors as five grants, and a is owed 6.
fn lent_out() -> Cluster {
  var cluster = Cluster.new(cpu(10), 30s)
  cluster.add_tenant("a", minimum: cpu(6))
  cluster.add_tenant("b", minimum: cpu(4))
  submit_many(edit cluster, "b", 5, cpu(2))
  _ = run(edit cluster)
  cluster
}

test "capacity under notice is held until its deadline, and then goes to the claim" {
  var cluster = lent_out()
  cluster.submit("claim", "a", cpu(3))
  expect run(edit cluster, 10) == "!b5@40 !b4@40"
  early = cluster.schedule(at(40) - 1us)
  expect early.events.is_empty() and early.next_deadline == at(40)
  expect cluster.held("b", "cpu") == 10 and cluster.status("b5") == :under_notice(at(40))
  expect run(edit cluster, 40) == "-b5 -b4 +claim"
  expect cluster.status("b5") is none and cluster.schedule(at(40)).next_deadline is none
}

test "capacity that's released early is kept for the claim" {
  var cluster = lent_out()
  cluster.submit("claim", "a", cpu(4))
  expect run(edit cluster) == "!b5@30 !b4@30"
  expect cluster.release("b5")
  cluster.submit("b5", "b", cpu(2))
  expect run(edit cluster, 5) == ""
  expect cluster.release("b4")
  expect run(edit cluster, 6) == "+claim"
}

test "the name of a grant under notice can't be used until it's revoked" {
  var cluster = lent_out()
  cluster.submit("claim", "a", cpu(2))
  expect run(edit cluster) == "!b5@30"
  expect cluster.submit("b5", "b", cpu(2)) fails :request_exists
  expect run(edit cluster, 30) == "-b5 +claim"
  cluster.submit("b5", "b", cpu(2))
  expect run(edit cluster, 30) == ""
  expect cluster.release("claim")
  expect run(edit cluster, 40) == "+b5"
}

test "room is made only for as many claims as fit within the minimum together" {
  var cluster = lent_out()
  submit_many(edit cluster, "a", 5, cpu(4))
  expect run(edit cluster) == "!b5@30 !b4@30"
}

test "several claims each get room of their own, and are all served after one notice" {
  var cluster = lent_out()
  submit_many(edit cluster, "a", 3, cpu(2))
  expect run(edit cluster) == "!b5@30 !b4@30 !b3@30"
  expect run(edit cluster, 30) == "-b5 -b4 -b3 +a1 +a2 +a3"
}

test "a notice that's no longer needed is canceled, even at its deadline" {
  var cluster = lent_out()
  cluster.submit("claim", "a", cpu(2))
  expect run(edit cluster) == "!b5@30"
  expect cluster.withdraw("claim")
  expect run(edit cluster, each(5, 30)) == "~b5"
  expect cluster.status("b5") == :granted
}

test "a notice is canceled if its grant has come to be within the minimum" {
  var cluster = Cluster.new(cpu(10), 30s)
  cluster.add_tenant("a", minimum: cpu(6))
  cluster.add_tenant("b", minimum: cpu(2))
  cluster.submit("small", "b", cpu(2))
  cluster.submit("large", "b", cpu(8))
  expect run(edit cluster) == "+small +large"
  cluster.submit("claim", "a", cpu(6))
  expect run(edit cluster) == "!large@30"
  expect cluster.release("small")
  expect run(edit cluster, 30) == "~large ?claim"
}

test "the largest borrower gives back first, and only what helps" {
  var cluster = Cluster.new(both(10, 10), 30s)
  cluster.add_tenant("a", minimum: cpu(4))
  for tenant in ["b", "c", "d"] { cluster.add_tenant(tenant) }
  submit_many(edit cluster, "b", 4, cpu(1))
  submit_many(edit cluster, "c", 6, cpu(1))
  submit_many(edit cluster, "d", 10, both(0, 1))
  _ = run(edit cluster)
  cluster.submit("claim", "a", cpu(4))
  expect run(edit cluster) == "!c6@30 !c5@30 !c4@30 !b4@30"
}

test "small grants are left alone if a larger one has to go anyway" {
  small = Size(each(1..=4))
  var cluster = Cluster.new(cpu(10), 30s)
  cluster.add_tenant("a", minimum: cpu(5))
  cluster.add_tenant("b")
  cluster.submit("large", "b", cpu(Amount(10 - small)))
  submit_many(edit cluster, "b", small, cpu(1))
  _ = run(edit cluster)
  cluster.submit("claim", "a", cpu(5))
  expect run(edit cluster) == "!large@30"
}

test "a claim on both its own minimum and its group's is reported as blocked only once" {
  var cluster = Cluster.new(cpu(10), 30s)
  cluster.add_tenant("group", minimum: cpu(8))
  cluster.add_tenant("a", parent: "group", minimum: cpu(5))
  cluster.add_tenant("b", minimum: cpu(2))
  cluster.submit("b1", "b", cpu(9))
  cluster.submit("b2", "b", cpu(1))
  _ = run(edit cluster)
  cluster.submit("large", "a", cpu(5))
  cluster.submit("small", "a", cpu(1))
  expect run(edit cluster) == "!b2@30 ?large"
}

test "the largest grant is tried if the first choice leaves too little to take" {
  var cluster = Cluster.new(cpu(10), 30s, Size(each(0, 100)))
  cluster.add_tenant("a", minimum: cpu(6))
  cluster.add_tenant("b", minimum: cpu(3))
  cluster.submit("kept", "b", cpu(2))
  cluster.submit("large", "b", cpu(6))
  cluster.submit("small", "b", cpu(2))
  _ = run(edit cluster)

  // Once "small" is gone, taking "large" would leave b with 2.
  cluster.submit("claim", "a", cpu(6))
  expect run(edit cluster) == "!large@30"
}

// Only b1 and b2 together can free 8 processors. The decoy is both the newest grant and the
// largest, and once it's gone, taking either of them would leave b under its minimum.
fn borrow_behind_a_decoy(edit cluster: Cluster) {
  cluster.add_tenant("b", minimum: cpu(5))
  submit_many(edit cluster, "b", 2, both(4, 2))
  cluster.submit("decoy", "b", cpu(6))
  _ = run(edit cluster)
}

test "another combination of grants is tried if the first choice and the largest both fail" {
  search_limit = each(0, 100)
  var cluster = Cluster.new(both(14, 4), 30s, Size(search_limit))
  cluster.add_tenant("a", minimum: cpu(8))
  borrow_behind_a_decoy(edit cluster)
  cluster.submit("claim", "a", cpu(8))
  expect run(edit cluster) == if search_limit == 0 { "?claim" } else { "!b2@30 !b1@30" }
}

test "a search that was cut short may find room next time, among the grants under notice" {
  var cluster = Cluster.new(both(14, 4), 30s, search_limit: 0)
  cluster.add_tenant("a", minimum: both(8, 4))
  borrow_behind_a_decoy(edit cluster)
  cluster.submit("first", "a", cpu(8))
  cluster.submit("second", "a", both(0, 4))
  expect run(edit cluster) == "!b2@30 !b1@30 ?first"
  expect run(edit cluster, 10) == ""
  expect run(edit cluster, 30) == "-b2 -b1 +first +second"
}

test "a claim that was blocked isn't reported once it has found room as its group's" {
  var cluster = Cluster.new(both(15, 4), 30s, search_limit: 0)
  cluster.add_tenant("group", minimum: both(9, 4))
  cluster.add_tenant("a", parent: "group", minimum: both(8, 4))
  borrow_behind_a_decoy(edit cluster)

  // No room is found for "first" at first. What's taken for "second" is enough for both.
  cluster.submit("first", "a", cpu(8))
  cluster.submit("second", "a", both(1, 4))
  expect run(edit cluster) == "!b2@30 !b1@30"
  expect run(edit cluster, 30) == "-b2 -b1 +first +second"
}

// For each resource, a claim needs two large grants to go. The small ones are tried first, and
// taking any of them, or the decoy that's larger still, puts one of the two out of reach.
fn behind_small_grants(resources: [Text], small: Size, search_limit: Size? = none) -> Cluster {
  large = Amount(3 * small)
  needed = Amount(2 * large)
  decoy = Amount(large + 1)
  var capacity = resources.map(r => (copy r, Amount(needed + decoy + small)))
  capacity.push(("disk", 1000))
  var cluster = if search_limit is some(limit) {
    Cluster.new(capacity, 30s, limit)
  } else {
    Cluster.new(capacity, 30s)
  }

  cluster.add_tenant("a", minimum: resources.map(r => (copy r, needed)))
  for r in resources {
    cluster.add_tenant(r, minimum: [(r, Amount(decoy + small))])
    cluster.submit("decoy-{r}", r, [(r, decoy)])
    for name in ["older", "newer"] { cluster.submit("{name}-{r}", r, [(r, large)]) }
    submit_many(edit cluster, r, small, [(r, 1), ("disk", 1)])
  }

  _ = run(edit cluster)
  for r in resources { cluster.submit("claim-{r}", "a", [(r, needed)]) }
  cluster
}

test "the search limit is on all of a claim's retries together" {
  // Going back over these takes 101 looks, but no more than 6 at a time.
  var cluster = behind_small_grants(["cpu"], 4, 101)
  expect run(edit cluster) == "!newer-cpu@30 !older-cpu@30"
  cluster = behind_small_grants(["cpu"], 4, 100)
  expect run(edit cluster) == "?claim-cpu"
}

test "claims share the search limit" {
  // Each takes 6 looks, and none of them is at the other resource's grants.
  var cluster = behind_small_grants(["cpu", "gpu"], 1, 12)
  expect run(edit cluster) == "!newer-cpu@30 !older-cpu@30 !newer-gpu@30 !older-gpu@30"
  cluster = behind_small_grants(["cpu", "gpu"], 1, 11)
  expect run(edit cluster) == "!newer-cpu@30 !older-cpu@30 ?claim-gpu"
}

test "a search through more combinations than could ever be tried stops at the limit" {
  var cluster = behind_small_grants(["cpu"], 64, 100_000)
  expect run(edit cluster) == "?claim-cpu"
}

test "the default search limit is enough for 13 small grants, but not for 14" {
  var cluster = behind_small_grants(["cpu"], 13)
  expect run(edit cluster) == "!newer-cpu@30 !older-cpu@30"
  cluster = behind_small_grants(["cpu"], 14)
  expect run(edit cluster) == "?claim-cpu"
}

test "a claim isn't blocked by small grants that put a larger one out of reach" {
  var cluster = Cluster.new(cpu(152), 30s)
  cluster.add_tenant("a", minimum: cpu(90))
  cluster.add_tenant("b", minimum: cpu(41))
  cluster.submit("large", "b", cpu(64))
  submit_many(edit cluster, "b", 44, cpu(2))
  _ = run(edit cluster)
  cluster.submit("claim", "a", cpu(90))
  expect run(edit cluster) == "!large@30 " + List.filled_by(13, n => "!b{44 - n}@30").join(" ")
  expect run(edit cluster, 30).ends_with("-b32 +claim")
}
