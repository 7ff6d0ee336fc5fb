// Claims on siblings, which take their room from within their own group's minimum. First come those
// in one group, then those that wait for a long notice, and then those in several groups at once.
import fairshare { Amount, Notice }
import ./helpers { Cluster, at, both, cpu, next_deadline, run, submit_many }

// Of the group's minimum of 6, a is owed 2, but b holds all 6.
fn group_at_its_minimum(outsider_minimum: Amount) -> Cluster {
  var cluster = Cluster.new(cpu(12), 30s)
  cluster.add_tenant("group", minimum: cpu(6))
  cluster.add_tenant("a", parent: "group", minimum: cpu(2))
  cluster.add_tenant("b", parent: "group")
  cluster.add_tenant("outsider", minimum: cpu(outsider_minimum))
  submit_many(edit cluster, "b", 3, cpu(2))
  cluster.submit("outside", "outsider", cpu(6))
  _ = run(edit cluster)
  cluster
}

test "a member gets its minimum back from a sibling when nobody outside has borrowed" {
  var cluster = group_at_its_minimum(6)
  cluster.submit("claim", "a", cpu(2))
  expect run(edit cluster) == "!b3@30"
  expect run(edit cluster, 30) == "-b3 +claim"
  expect cluster.held("group", "cpu") == 6
}

test "a borrower outside goes before anything within the group's minimum" {
  var cluster = group_at_its_minimum(0)
  cluster.submit("claim", "a", cpu(2))
  expect run(edit cluster) == "!outside@30"
}

test "a group's minimum shields members that have none from outsiders" {
  var cluster = group_at_its_minimum(4)
  cluster.add_tenant("c", minimum: cpu(2))
  cluster.submit("claim", "c", cpu(2))
  expect run(edit cluster) == "?claim"
}

test "a group doesn't give up what an outsider's blocked claim would take" {
  var cluster = group_at_its_minimum(4)
  cluster.add_tenant("c", minimum: cpu(2))
  cluster.submit("from c", "c", cpu(2))
  cluster.submit("from a", "a", cpu(2))
  expect run(edit cluster) == "?from c ?from a"
}

test "a request isn't a claim just because its group is about to lose a grant" {
  var cluster = Cluster.new(cpu(10), 30s)
  cluster.add_tenant("group", minimum: cpu(6))
  cluster.add_tenant("a", parent: "group", minimum: cpu(2))
  cluster.add_tenant("b", parent: "group")
  cluster.add_tenant("outsider", minimum: cpu(1))
  cluster.submit("b1", "b", cpu(4))
  cluster.submit("outside", "outsider", cpu(6))
  _ = run(edit cluster)
  cluster.submit("claim", "a", cpu(2))
  cluster.submit("b2", "b", cpu(4))
  expect run(edit cluster) == "!b1@30"
  expect run(edit cluster, 30) == "-b1 +claim ?b2"
}

// Of the group's minimum of 8, a is owed 4, but b holds all 8. Outside it, d holds what c is owed.
fn group_and_a_borrower(size: Amount) -> Cluster {
  var cluster = Cluster.new(cpu(12), 30s)
  cluster.add_tenant("group", minimum: cpu(8))
  cluster.add_tenant("a", parent: "group", minimum: cpu(4))
  cluster.add_tenant("b", parent: "group")
  for tenant in ["c", "d"] { cluster.add_tenant(tenant, minimum: cpu(2)) }
  submit_many(edit cluster, "b", Size(8 / size), cpu(size))
  submit_many(edit cluster, "d", 2, cpu(2))
  _ = run(edit cluster)
  cluster
}

test "an outsider's later claim doesn't get what a group was to give its own member" {
  var cluster = group_and_a_borrower(4)
  cluster.submit("from a", "a", cpu(4))
  expect run(edit cluster) == "!b2@30"
  cluster.submit("from c", "c", cpu(2))
  expect run(edit cluster, 20) == "!d2@50"

  // c has the smaller share, so it would be granted the room.
  expect run(edit cluster, 30) == "~b2 !b2@60"
  expect run(edit cluster, 50) == "-d2 +from c"
  expect run(edit cluster, 60) == "-b2 +from a"
}

test "a group gives up nothing within its minimum until its member's claim can be granted" {
  var cluster = group_and_a_borrower(2)
  cluster.submit("from a", "a", cpu(4))
  expect run(edit cluster) == "!d2@30 !b4@30"
  cluster.set_minimum("c", [])
  cluster.set_minimum("d", cpu(4))
  expect run(edit cluster, 20) == "~d2 !b3@50"

  // On its own, b4's room would lie free, for the next claim from outside to take.
  expect run(edit cluster, 30) == "~b4 ~b3 !b4@60 !b3@60"
  expect run(edit cluster, 60) == "-b4 -b3 +from a"
}

test "a group doesn't give up what another group would claim once its own grant is revoked" {
  var cluster = Cluster.new(cpu(12), 30s)
  cluster.add_tenant("group", minimum: cpu(4))
  cluster.add_tenant("a", parent: "group", minimum: cpu(2))
  cluster.add_tenant("b", parent: "group")
  cluster.add_tenant("other", weight: 5, minimum: cpu(7))
  cluster.add_tenant("c", parent: "other", minimum: cpu(2))
  cluster.add_tenant("d", parent: "other")
  cluster.add_tenant("outsider", minimum: cpu(1))
  submit_many(edit cluster, "b", 2, cpu(2))
  cluster.submit("d1", "d", cpu(2))
  cluster.submit("d2", "d", cpu(3))
  cluster.submit("outside", "outsider", cpu(3))
  _ = run(edit cluster)
  cluster.submit("from a", "a", cpu(2))
  cluster.submit("from c", "c", cpu(2))

  // Without d2, this is within the other group's minimum, and goes before a's claim.
  cluster.submit("d3", "d", cpu(3))
  expect run(edit cluster) == "!d2@30 ?from a"
  expect run(edit cluster, 30) == "-d2 +from c ?d3 ?from a"
  expect cluster.held("group", "cpu") == 4
}

// a's claim needs both b4, which has notice until 600, and b3, which has been given a shorter one.
fn with_a_shortened_notice(notice: Notice) -> Cluster {
  var cluster = group_and_a_borrower(2)
  cluster.set_notice(600s)
  cluster.submit("from a", "a", cpu(4))
  expect run(edit cluster) == "!d2@600 !b4@600"
  cluster.set_notice(notice)
  cluster.set_minimum("c", [])
  cluster.set_minimum("d", cpu(4))
  expect run(edit cluster, 20) == "~d2 !b3@{20 + notice.seconds()}"
  cluster
}

test "a long notice isn't cut short by starting again with a shorter one" {
  var cluster = with_a_shortened_notice(30s)
  expect run(edit cluster, 50) == "~b3"
  expect cluster.status("b4") == :under_notice(at(600))
}

test "a long notice isn't cut short if the clock has gone back to before it was given" {
  var cluster = group_and_a_borrower(2)
  cluster.set_notice(600s)
  cluster.submit("from a", "a", cpu(4))
  expect run(edit cluster, 100) == "!d2@700 !b4@700"
  cluster.set_notice(0s)
  cluster.set_minimum("c", [])
  cluster.set_minimum("d", cpu(4))
  expect run(edit cluster, 99) == "~d2 !b3@99"
  expect run(edit cluster, 99) == "~b3"
  expect cluster.status("b4") == :under_notice(at(700))
}

test "a long notice does start again if the new one ends no sooner" {
  var cluster = with_a_shortened_notice(300s)
  expect run(edit cluster, 320) == "~b3 ~b4 !b4@620 !b3@620"
  expect run(edit cluster, 620) == "-b4 -b3 +from a"
}

test "a grant that has to wait for a long notice isn't given short ones again and again" {
  seconds = each(0, 1, 30)
  var cluster = with_a_shortened_notice(Notice(seconds * 1s))
  expect run(edit cluster, 20 + seconds) == "~b3"
  for time in [20 + seconds, 100, 599 - seconds] {
    expect next_deadline(edit cluster, time) == at(600) and cluster.status("b3") == :granted
  }

  expect run(edit cluster, 600) == "~b4 !b4@{600 + seconds} !b3@{600 + seconds}"
  expect run(edit cluster, 600 + seconds) == "-b4 -b3 +from a"
}

test "a grant that waits for a long notice gets its own once the two would end together" {
  var cluster = with_a_shortened_notice(30s)
  expect run(edit cluster, 50) == "~b3"
  expect run(edit cluster, 570) == "!b3@600"
  expect run(edit cluster, 600) == "-b4 -b3 +from a"
}

test "a grant that waits for a long notice gets its own once the other grant is released" {
  var cluster = with_a_shortened_notice(30s)
  expect run(edit cluster, 50) == "~b3"
  expect cluster.release("b4")
  expect run(edit cluster, 60) == "!b3@90"
  expect run(edit cluster, 90) == "-b3 +from a"
}

test "a later claim on a sibling waits for the long notice that was given for an earlier one" {
  var cluster = group_and_a_borrower(2)
  cluster.set_minimum("c", [])
  cluster.set_minimum("d", cpu(4))
  cluster.set_notice(600s)
  cluster.submit("a1", "a", cpu(2))
  expect run(edit cluster) == "!b4@600"
  cluster.set_notice(30s)
  cluster.submit("a2", "a", cpu(2))
  expect run(edit cluster, 20) == "!b3@50"

  // b3 is taken for a2, but a1 would get its room.
  expect run(edit cluster, 50) == "~b3"
  expect run(edit cluster, 600) == "-b4 +a1 !b3@630"
  expect run(edit cluster, 630) == "-b3 +a2"
}

test "a long notice doesn't hold up grants that start again, if they don't need its room" {
  var cluster = Cluster.new(both(8, 1), 600s)
  cluster.add_tenant("group", minimum: cpu(8))
  cluster.add_tenant("a", parent: "group", minimum: cpu(4))
  cluster.add_tenant("b", parent: "group")
  cluster.add_tenant("c", minimum: both(0, 1))
  cluster.add_tenant("d")
  submit_many(edit cluster, "b", 4, cpu(2))
  cluster.submit("d1", "d", both(0, 1))
  _ = run(edit cluster)
  cluster.submit("from c", "c", both(0, 1))
  expect run(edit cluster) == "!d1@600"
  cluster.set_notice(30s)
  cluster.submit("small", "a", cpu(2))
  expect run(edit cluster, 10) == "!b4@40"
  expect cluster.withdraw("small")
  cluster.submit("large", "a", cpu(4))
  expect run(edit cluster, 20) == "!b3@50"
  expect run(edit cluster, 40) == "~b4 ~b3 !b4@70 !b3@70"
  expect run(edit cluster, 70) == "-b4 -b3 +large"
}

// g and h are owed their groups' whole minimums, which their siblings g0 and h0 hold.
fn two_groups(held: [(Text, Text, Amount)]) -> Cluster {
  var cluster = Cluster.new(cpu(6), 30s)
  for (group, member, minimum) in [("G", "g", 2), ("H", "h", 4)] {
    cluster.add_tenant(group, minimum: cpu(Amount(minimum)))
    cluster.add_tenant("{member}0", parent: group)
    cluster.add_tenant(member, parent: group, minimum: cpu(Amount(minimum)))
  }

  submit_all(edit cluster, held)
  _ = run(edit cluster)
  cluster
}

fn submit_all(edit cluster: Cluster, jobs: [(Text, Text, Amount)]) {
  for (request, tenant, cpus) in jobs { cluster.submit(request, tenant, cpu(cpus)) }
}

test "claims on siblings that can't all be served at once are served in turn" {
  var cluster = two_groups([("x1", "g0", 2), ("y1", "h0", 3), ("y2", "h0", 1)])
  submit_all(edit cluster, [("x2", "g0", 1), ("g1", "g", 1), ("h1", "h", 2), ("h2", "h", 2)])
  expect run(edit cluster) == "!x1@30 ?h1 ?h2"
  expect run(edit cluster, 30).starts_with("-x1 +g1")
  _ = run(edit cluster, 60)
  expect cluster.status("h1") == :granted and cluster.status("h2") == :granted
}

test "a notice for a claim on a sibling runs to its end, whether or not I ask meanwhile" {
  var cluster = two_groups([("x1", "g0", 1), ("x2", "g0", 1), ("y", "h0", 3)])
  submit_all(edit cluster, [("g1", "g", 2), ("h1", "h", 4), ("h2", "h", 2)])
  expect run(edit cluster) == "!x2@30 ?h1 ?h2"
  for _ in 0..each(0, 2) { expect run(edit cluster, 10) == "?h1 ?h2" }
  expect run(edit cluster, 30).starts_with("-x2 +g1")
  _ = run(edit cluster, 60)
  expect cluster.status("h1") == :granted
}

test "the first call gives claims on siblings the notices that asking again would" {
  var cluster = Cluster.new(both(5, 15), 30s)
  cluster.add_tenant("P", weight: 3, minimum: both(3, 11))
  cluster.add_tenant("Q", weight: 5, minimum: both(2, 4))
  cluster.add_tenant("a", parent: "P", weight: 2, minimum: both(2, 8))
  cluster.add_tenant("b", parent: "P", minimum: both(1, 3))
  cluster.add_tenant("c", parent: "Q", weight: 3, minimum: both(1, 2))
  cluster.add_tenant("d", parent: "Q", weight: 2)
  for n, demand in [both(1, 0), both(1, 1), both(0, 2), both(1, 5), both(0, 3), both(0, 2)] {
    cluster.submit("a{n + 1}", "a", demand)
  }

  cluster.submit("d1", "d", both(2, 2))
  _ = run(edit cluster)
  cluster.submit("d2", "d", both(1, 1))
  cluster.submit("d3", "d", both(0, 2))
  expect run(edit cluster) == "!a6@30"
  cluster.submit("b1", "b", both(0, 3))
  expect run(edit cluster) == "!a5@30"
  cluster.submit("c1", "c", both(1, 0))
  expect run(edit cluster) == "~a6 ~a5 !a4@30"
  expect run(edit cluster) == ""
  _ = run(edit cluster, 30)
  expect cluster.status("b1") == :granted and cluster.status("c1") == :granted
}

// Whichever five of b's twenty like grants were taken, b's waiting job would get their memory. But
// the odd grant has too little memory for that job to be a claim. Each try uses up 30 of the limit.
test "like grants aren't tried in every combination, on the way to one that would do" {
  var cluster = Cluster.new(both(26, 23), 30s, search_limit: 200)
  cluster.add_tenant("group", minimum: both(26, 23))
  cluster.add_tenant("b", parent: "group", weight: 1000, minimum: both(20, 21))
  cluster.add_tenant("a", parent: "group", minimum: both(6, 1))
  cluster.add_tenant("c", parent: "group", minimum: both(0, 1))
  cluster.submit("odd", "b", both(5, 1))
  submit_many(edit cluster, "b", 20, both(1, 1))
  cluster.submit("a1", "a", both(1, 0))
  cluster.submit("c1", "c", both(0, 2))
  _ = run(edit cluster)
  cluster.submit("claim", "a", both(5, 1))
  cluster.submit("waiting", "b", both(0, 5))
  expect run(edit cluster) == "!odd@30"
  expect run(edit cluster, 30) == "-odd +claim"
}
