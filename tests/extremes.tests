import fairshare { Amount, Notice, Refusal, Weight }
import ./helpers { Cluster, at, both, cpu, run, submit_many }

test "the largest amounts and weights don't overflow" {
  most = Int.max_value()
  var cluster = Cluster.new(cpu(Amount(most)), 30s)
  cluster.add_tenant("a", weight: Weight(most), minimum: cpu(Amount(most)))
  cluster.add_tenant("b", weight: Weight(most - 1))
  submit_many(edit cluster, "b", 2, cpu(Amount(most)))
  expect run(edit cluster) == "+b1"
  submit_many(edit cluster, "a", 2, cpu(Amount(most)))
  expect run(edit cluster) == "!b1@30"
  expect run(edit cluster, 30) == "-b1 +a1"
}

test "a request for nothing is granted, even if there's nothing to share" {
  var cluster = Cluster.new(each(List<(Text, Amount)>(), both(0, 0)), 30s)
  expect run(edit cluster) == ""
  cluster.add_tenant("a")
  cluster.submit("nothing", "a", [])
  expect run(edit cluster) == "+nothing"
}

fn with_a_claim(notice: Notice) -> Cluster {
  var cluster = Cluster.new(cpu(1), notice)
  cluster.add_tenant("a", minimum: cpu(1))
  cluster.add_tenant("b")
  cluster.submit("loan", "b", cpu(1))
  _ = run(edit cluster)
  cluster.submit("claim", "a", cpu(1))
  cluster
}

test "with no notice period, the notice still comes in an earlier call than the revocation" {
  var cluster = with_a_claim(0s)
  expect run(edit cluster, 7) == "!loan@7"
  expect run(edit cluster, 7) == "-loan +claim"
}

test "a clock that goes back doesn't bring a deadline forward" {
  var cluster = with_a_claim(30s)
  expect run(edit cluster, 100) == "!loan@130"
  for seconds in [0, 30, 129] { expect run(edit cluster, seconds) == "" }
  expect run(edit cluster, 130) == "-loan +claim"
}

test "a notice runs from when it's given, however long the claim has waited" {
  var cluster = with_a_claim(30s)
  expect cluster.schedule(at(500_000_000_000)).next_deadline == at(500_000_000_030)
}

test "a request that's made again doesn't inherit its old notice" {
  var cluster = with_a_claim(30s)
  expect run(edit cluster) == "!loan@30"
  expect cluster.release("loan") and cluster.withdraw("claim")
  cluster.submit("loan", "b", cpu(1))
  expect run(edit cluster, 10) == "+loan"
  cluster.submit("claim", "a", cpu(1))
  expect run(edit cluster, 30) == "!loan@60"
}

test "a claim is served through a thousand levels of groups" {
  var cluster = Cluster.new(cpu(1), 30s)
  cluster.add_tenant("b")
  cluster.add_tenant("0", minimum: cpu(1))
  for level in 1..=1000 {
    cluster.add_tenant("{level}", "{level - 1}", minimum: cpu(1))
  }

  cluster.submit("loan", "b", cpu(1))
  expect run(edit cluster) == "+loan"
  cluster.submit("claim", "1000", cpu(1))
  expect run(edit cluster) == "!loan@30"
  expect run(edit cluster, 30) == "-loan +claim"
}

test "a refusal names its resource" {
  refusal: Refusal<Text> = :minimums_cannot_be_met("cpu")
  expect "{refusal}" == "the minimums for cpu can't all be met"
}
