// Room that's gathered for a request that keeps being passed over.
import fairshare { Amount, Patience, Reserve, Term }
import ./helpers { Cluster, at, both, cpu, next_deadline, run, submit_many }

const usual = Reserve { patience: 60s, term: 600s }

fn three_tenants(capacity: [(Text, Amount)] = cpu(8)) -> Cluster {
  var cluster = Cluster.new(capacity, 30s)
  for tenant in ["a", "b", "c"] { cluster.add_tenant(tenant) }
  cluster
}

// b takes all that's free with jobs of 1 cpu, and always has more waiting.
fn fill_with_b(edit cluster: Cluster) {
  submit_many(edit cluster, "b", 30, cpu(1))
  _ = run(edit cluster)
}

fn release(edit cluster: Cluster, requests: [Text]) {
  for request in requests { expect cluster.release(request) }
}

fn pass_over_until_reserved(edit cluster: Cluster) {
  expect run(edit cluster, 0) == ""
  release(edit cluster, ["b1"])
  expect run(edit cluster, 59) == "+b9"
  release(edit cluster, ["b2"])
  expect run(edit cluster, 60) == "[L@660"
}

fn usual_start(size: Amount = 4) -> Cluster {
  var cluster = three_tenants()
  fill_with_b(edit cluster)
  cluster.submit("L", "a", cpu(size), usual)
  pass_over_until_reserved(edit cluster)
  cluster
}

test "room is gathered for an overdue request until it fits" {
  var cluster = usual_start()
  expect cluster.free("cpu") == 1 and cluster.held("a", "cpu") == 0
  expect cluster.status("L") == :reserved(at(660)) and next_deadline(edit cluster, 60) == at(660)
  release(edit cluster, ["b3", "b4"])
  expect run(edit cluster, 70) == ""
  release(edit cluster, ["b5", "b6"])
  expect run(edit cluster, 80) == "+L +b10"
  expect cluster.status("L") == :granted and next_deadline(edit cluster, 80) is none
}

test "a reservation begins only when it's the request's turn, and something would pass it" {
  var cluster = three_tenants()
  cluster.submit("a1", "a", cpu(4))
  fill_with_b(edit cluster)
  cluster.submit("L", "a", cpu(4), usual)
  expect run(edit cluster, 0) == ""
  release(edit cluster, ["b1"])
  expect run(edit cluster, 60) == "+b5"
  cluster.set_weight("a", 2)
  expect run(edit cluster, 65) == ""
  release(edit cluster, ["b2"])
  expect run(edit cluster, 70) == "[L@670"

  // A change of weights doesn't move it.
  cluster.set_weight("a", 1)
  expect run(edit cluster, 75) == "" and cluster.status("L") == :reserved(at(670))
}

test "a reservation begins only if it's the request's turn at every level" {
  var cluster = three_tenants()
  cluster.add_tenant("d")
  for member in ["x", "y"] { cluster.add_tenant(member, parent: "d") }
  submit_many(edit cluster, "x", 5, cpu(1))
  _ = run(edit cluster)
  fill_with_b(edit cluster)
  cluster.submit("L", "y", cpu(4), usual)
  expect run(edit cluster, 0) == ""
  release(edit cluster, ["b1"])
  expect run(edit cluster, 60) == "+b4"
  release(edit cluster, ["x1", "x2", "x3"])
  expect run(edit cluster, 70) == "[L@670"
}

test "a request is granted if it leaves the reserved room free in all that it asks for" {
  var cluster = three_tenants([("cpu", 8), ("gpu", 2)])
  cluster.submit("b1", "b", [("cpu", 1), ("gpu", 1)])
  _ = run(edit cluster)
  cluster.submit("L", "a", [("cpu", 4), ("gpu", 2)], usual)
  expect run(edit cluster, 0) == ""
  cluster.submit("mixed", "c", [("cpu", 1), ("gpu", 1)])
  submit_many(edit cluster, "c", 5, cpu(1))
  expect run(edit cluster, 60) == "[L@660 +c1 +c2 +c3"
  release(edit cluster, ["b1"])
  expect run(edit cluster, 70) == "+L +c4"
}

test "claims take reserved room, and notice is given only for what they'd lack anyway" {
  var cluster = usual_start()
  cluster.set_minimum("c", cpu(3))
  cluster.submit("c1", "c", cpu(1))
  expect run(edit cluster, 70) == "+c1"
  release(edit cluster, ["b3"])
  expect run(edit cluster, 80) == ""
  cluster.submit("c2", "c", cpu(2))
  expect run(edit cluster, 90) == "!b9@120" and next_deadline(edit cluster, 90) == at(120)
  expect run(edit cluster, 120) == "-b9 +c2"
  expect cluster.status("L") == :reserved(at(660)) and next_deadline(edit cluster, 120) == at(660)
}

test "a reserved request can become a claim" {
  var cluster = usual_start(2)
  cluster.set_minimum("a", cpu(2))
  expect run(edit cluster, 70) == "!b9@100"
  expect run(edit cluster, 100) == "-b9 +L"
}

test "a reservation can begin in the call that ends another, for a request that has had its turn" {
  var cluster = usual_start(2)
  cluster.submit("M", "c", cpu(4), Reserve { patience: 0s, term: 5s })
  cluster.set_minimum("a", cpu(1))
  cluster.submit("a1", "a", cpu(1))
  release(edit cluster, ["b3", "b4", "b5"])
  expect run(edit cluster, 70) == "+a1 +L [M@75"
}

test "a name that's used again has neither its old reservation nor its old patience" {
  var cluster = usual_start()
  expect cluster.submit("L", "a", cpu(4)) fails :request_exists
  expect not cluster.release("L") and cluster.withdraw("L") and cluster.status("L") is none
  cluster.submit("L", "a", cpu(4), each(none, some(usual)))
  expect cluster.status("L") == :waiting
  expect run(edit cluster, 70) == "+b10"
}

test "when a reservation lapses, the others get the room before another can begin" {
  var cluster = three_tenants()
  fill_with_b(edit cluster)
  cluster.submit("L", "a", cpu(4), usual)
  cluster.submit("M", "c", cpu(4), usual)
  pass_over_until_reserved(edit cluster)
  expect run(edit cluster, 659) == ""
  expect run(edit cluster, 660) == "]L +b10" and cluster.status("L") == :waiting
  release(edit cluster, ["b3"])
  expect run(edit cluster, 661) == "[M@1261"
  expect cluster.withdraw("M")
  expect run(edit cluster, 719) == "+b11"
  release(edit cluster, ["b4"])
  expect run(edit cluster, 720) == "[L@1320"
}

test "a reservation lapses if the capacity shrinks under its request" {
  var cluster = usual_start(8)
  release(edit cluster, ["b3"])
  expect run(edit cluster, 70) == ""
  cluster.set_capacity("cpu", 7)
  expect run(edit cluster, 80) == "]L +b10"
  release(edit cluster, ["b4"])
  expect run(edit cluster, 200) == "+b11"
  expect cluster.status("L") == :waiting and next_deadline(edit cluster, 200) is none
}

test "a reservation stands if the capacity shrinks and is put back before the next call" {
  var cluster = usual_start(8)
  cluster.set_capacity("cpu", 7)
  cluster.set_capacity("cpu", 8)
  expect run(edit cluster, 70) == "" and cluster.status("L") == :reserved(at(660))
}

test "a wait starts at the first call that sees the request, and a stale time ends nothing" {
  var cluster = three_tenants()
  fill_with_b(edit cluster)
  cluster.submit("L", "a", cpu(4), usual)
  expect run(edit cluster, 100) == ""
  release(edit cluster, ["b1"])
  expect run(edit cluster, 159) == "+b9"
  release(edit cluster, ["b2"])
  expect run(edit cluster, 160) == "[L@760"
  expect next_deadline(edit cluster, 0) == at(760)
}

test "a reservation lapses after a call's revocations, and before its grants" {
  var cluster = usual_start()
  cluster.set_minimum("c", cpu(2))
  cluster.submit("c1", "c", cpu(2))
  expect run(edit cluster, 640) == "!b9@670" and next_deadline(edit cluster, 640) == at(660)
  expect run(edit cluster, 670) == "-b9 ]L +c1"
}

test "a request that fits only when its reservation ends is still granted in its turn" {
  var cluster = usual_start(2)
  release(edit cluster, ["b3"])
  expect run(edit cluster, 660) == "]L +L"
}

test "the longest patience and term, and the largest amounts, don't overflow" {
  longest = Duration.from_seconds(Int.max_value())
  end_of_time = at(0) + longest
  var cluster = three_tenants(cpu(Amount(Int.max_value())))
  cluster.submit("b1", "b", cpu(Amount(Int.max_value() - 2)))
  _ = run(edit cluster)
  all = cpu(Amount(Int.max_value()))
  cluster.submit("never", "a", all, Reserve { patience: Patience(longest), term: 1s })
  cluster.submit("L", "a", all, Reserve { patience: 0s, term: Term(longest) })
  submit_many(edit cluster, "c", 2, cpu(1))
  expect cluster.schedule(at(5)).events == [:reserved("L", end_of_time)]
  expect cluster.withdraw("L")
  expect cluster.schedule(end_of_time).events == [:granted("c1"), :granted("c2")]
}

test "a patience can't be negative, and a term has to be above zero" {
  expect Patience.of(0s) is not none and Patience.of(-1us) is none
  expect Term.of(1us) is not none and Term.of(0s) is none
}

test "requests that never fit can't take turns to keep the others out" {
  var cluster = three_tenants()
  cluster.submit("endless", "b", cpu(1))
  _ = run(edit cluster)
  for name in ["L", "M"] {
    cluster.submit(name, "a", cpu(8), Reserve { patience: 0s, term: 10s })
  }

  for n in 1..=5 {
    cluster.submit("b{n}", "b", cpu(1))
    expect run(edit cluster, 10 * n) == "[L@{10 * n + 10}"
    expect run(edit cluster, 10 * n + 10) == "]L +b{n}"
  }
}

// b's grant can only be taken for a2, which is short of memory. But a1 is older and gets the room
// first, which leaves a2 beyond every minimum.
test "a group's claim is served on time, even if the one behind it is then kept out" {
  var cluster = Cluster.new(both(12, 5), 30s)
  cluster.add_tenant("group", minimum: both(9, 3))
  cluster.add_tenant("a", parent: "group", minimum: both(5, 2))
  cluster.add_tenant("b", parent: "group", minimum: cpu(1))
  cluster.add_tenant("c", parent: "group", minimum: cpu(2))
  cluster.add_tenant("outsider")
  cluster.submit("b1", "b", both(9, 3))
  cluster.submit("c1", "c", both(3, 0))
  cluster.submit("c2", "c", both(0, 1))
  _ = run(edit cluster)
  reserve = each(none, some(Reserve { patience: 0s, term: 600s }))
  cluster.submit("L", "outsider", cpu(12), reserve)
  cluster.submit("a1", "a", both(3, 1))
  cluster.submit("a2", "a", both(2, 2))
  expect run(edit cluster) == "!b1@30 ?a1"
  expect run(edit cluster, 30) == if reserve is none { "-b1 +a1 +a2" } else { "-b1 +a1 [L@630" }
}

// a2 is the group's only claim. But losing `mixed` makes a1 a claim, which leaves a2 beyond every
// minimum.
fn with_a_claim_that_is_displaced(reserve: Reserve?) -> Cluster {
  var cluster = Cluster.new(both(8, 1), 30s)
  cluster.add_tenant("group", minimum: cpu(4))
  cluster.add_tenant("a", parent: "group", minimum: cpu(4))
  cluster.add_tenant("b", parent: "group")
  cluster.add_tenant("c", minimum: both(0, 1))
  cluster.add_tenant("outsider")
  cluster.submit("mixed", "a", both(1, 1))
  cluster.submit("b1", "b", cpu(7))
  _ = run(edit cluster)
  cluster.submit("L", "outsider", cpu(8), reserve)
  cluster.submit("a1", "a", cpu(4))
  cluster.submit("a2", "a", cpu(3))
  cluster.submit("c1", "c", both(0, 1))
  cluster
}

test "a group gives up nothing in a call in which all its claims might be kept out" {
  var cluster = with_a_claim_that_is_displaced(Reserve { patience: 0s, term: 600s })
  expect run(edit cluster) == "!mixed@30 ?a2"
  expect run(edit cluster, 30) == "-mixed +c1 !b1@60"
  expect run(edit cluster, 60) == "-b1 +a1 [L@660"
}

test "a group gives up a grant for a claim that will be displaced, if no request is overdue" {
  var cluster = with_a_claim_that_is_displaced(each(none, some(usual)))
  expect run(edit cluster) == "!mixed@30 !b1@30"
  expect run(edit cluster, 30) == "-mixed -b1 +a1 +c1 +a2"
}

test "an overdue request blocks no claim during the pause after a lapse" {
  var cluster = with_a_claim_that_is_displaced(Reserve { patience: 0s, term: 600s })
  for request in ["a1", "a2", "c1"] { expect cluster.withdraw(request) }
  cluster.set_capacity("cpu", 9)
  cluster.submit("small", "outsider", cpu(1))
  expect run(edit cluster) == "[L@600" and cluster.withdraw("small")
  cluster.set_capacity("cpu", 8)
  cluster.submit("a1", "a", cpu(4))
  cluster.submit("a2", "a", cpu(3))
  cluster.submit("c1", "c", both(0, 1))
  expect run(edit cluster, 600) == "]L !mixed@630 !b1@630"
  expect run(edit cluster, 630) == "-mixed -b1 +a1 +c1 +a2"
}

test "a grant for a claim that will be displaced is spared if a request is overdue by then" {
  var cluster = with_a_claim_that_is_displaced(Reserve { patience: 30s, term: 600s })
  expect run(edit cluster) == "!mixed@30 !b1@30"
  expect run(edit cluster, 30) == "-mixed ~b1 +c1 !b1@60"
}

// L can never fit, since d keeps 1 cpu. Its reservation lapses while a's second job is running.
fn after_a_lapse_with_no_room(large: [Text]) -> Cluster {
  var cluster = Cluster.new(cpu(4), 30s)
  cluster.add_tenant("a", minimum: cpu(3))
  for tenant in ["b", "c"] { cluster.add_tenant(tenant) }
  cluster.add_tenant("d", minimum: cpu(1))
  cluster.submit("d1", "d", cpu(1))
  cluster.submit("a1", "a", cpu(3))
  expect run(edit cluster) == "+a1 +d1"
  for name in large {
    cluster.submit(name, "b", cpu(4), Reserve { patience: 60s, term: 480s })
  }

  for name in ["S", "T"] { cluster.submit(name, "c", cpu(1)) }
  expect run(edit cluster) == ""
  release(edit cluster, ["a1"])
  expect run(edit cluster, 300) == "[L@780"
  cluster.submit("a2", "a", cpu(3))
  expect run(edit cluster, 600) == "+a2"
  expect run(edit cluster, 780) == "]L"
  cluster
}

test "after a lapse, no reservation begins until other requests have had the room" {
  large: List<Text> = if each(false, true) { ["L", "M"] } else { ["L"] }
  var cluster = after_a_lapse_with_no_room(large)
  release(edit cluster, ["a2"])
  expect run(edit cluster, 900) == "+S +T"
  cluster.submit("U", "c", cpu(1))
  expect run(edit cluster, 910) == "[L@1390" and cluster.status("U") == :waiting
}

test "granting a claim doesn't let reservations begin again" {
  var cluster = after_a_lapse_with_no_room(["L"])
  release(edit cluster, ["a2"])
  cluster.submit("a3", "a", cpu(3))
  expect run(edit cluster, 900) == "+a3"
  release(edit cluster, ["a3"])
  expect run(edit cluster, 1000) == "+S +T"
}
