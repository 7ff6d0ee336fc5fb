// The search for grants to preempt, among more of them than every combination could be tried for.
import fairshare { Amount }
import random
import ./helpers { Cluster, at, cpu, run, submit_many }

// The largest total of some of these sizes that's no more than `limit`.
fn most_within(sizes: [Int], limit: Int) -> Int {
  var totals = Set.of([0])
  for size in sizes {
    totals.extend(totals.keys().map(total => total + size).filter(total => total <= limit))
  }

  totals.keys().max() else 0
}

test "with one resource in powers of two, a claim is served whenever it can be" (seed: u64) {
  var rng = random.new(seed)
  holdings = List.filled_by(1 + rng.below(3), _ => {
    List.filled_by(1 + rng.below(60), _ => if rng.below(5) == 0 { 1 << rng.below(7) } else { 1 })
  })

  var cluster = Cluster.new(cpu(Amount(holdings.sum(sizes => sizes.sum()))), 30s)
  var borrowed = 0, reachable = 0
  for b, sizes in holdings {
    surplus = 1 + rng.below(sizes.sum())
    cluster.add_tenant("b{b}", minimum: cpu(Amount(sizes.sum() - surplus)))
    for n, size in sizes { cluster.submit("b{b}.{n}", "b{b}", cpu(Amount(size))) }
    borrowed += surplus
    reachable += most_within(sizes, surplus)
  }

  _ = run(edit cluster)
  cluster.add_tenant("a", minimum: cpu(Amount(borrowed)))
  demand = (reachable + 1 - rng.below(4)).clamp(1, borrowed)
  cluster.submit("claim", "a", cpu(Amount(demand)))
  expect cluster.schedule(at(0)).blocked.is_empty() == (demand <= reachable)
  _ = run(edit cluster, 30)
  expect (cluster.status("claim") == :granted) == (demand <= reachable)
}

// Only b's two oldest grants can make room for a claim of 12, and ten later ones are tried first.
test "jobs that use nothing that a claim is short of don't block it" {
  var cluster = Cluster.new([("cpu", 92), ("disk", 1_000_000)], 30s)
  cluster.add_tenant("a", minimum: cpu(12))
  cluster.add_tenant("b", minimum: cpu(80))
  cluster.add_tenant("c", minimum: [("disk", 1_000_000)])
  for name in ["older", "newer"] { cluster.submit(name, "b", cpu(6)) }
  submit_many(edit cluster, "b", 10, cpu(8))
  submit_many(edit cluster, "c", 10_000, [("disk", 1)])
  _ = run(edit cluster)
  cluster.submit("claim", "a", cpu(12))
  expect run(edit cluster) == "!newer@30 !older@30"
}

// b holds jobs of these sizes, and a claims all that b has borrowed, so room is hard to find.
fn claim_beside_disk_jobs(sizes: [Amount], borrowed: Amount, limit: Size, disk_jobs: Size) -> Text {
  whole = Amount(sizes.sum())
  var cluster = Cluster.new([("cpu", whole), ("disk", 400)], 30s, limit)
  cluster.add_tenant("a", minimum: [("cpu", borrowed), ("disk", 1)])
  cluster.add_tenant("b", minimum: cpu(Amount(whole - borrowed)))
  cluster.add_tenant("c")
  for n, size in sizes { cluster.submit("b{n}", "b", cpu(size)) }
  submit_many(edit cluster, "c", disk_jobs, [("disk", 1)])
  _ = run(edit cluster)
  cluster.submit("claim", "a", [("cpu", borrowed), ("disk", 1)])
  run(edit cluster)
}

test "at any search limit, grants of a resource that isn't short change nothing" (seed: u64) {
  var rng = random.new(seed)
  sizes = List.filled_by(4 + rng.below(6), _ => Amount(2 + rng.below(9)))
  borrowed = Amount(1 + rng.below(sizes.sum()))
  disk_jobs = Size(1 + rng.below(399))
  for limit in [0, 10, 30, 100, 1000] {
    expect claim_beside_disk_jobs(sizes, borrowed, Size(limit), disk_jobs)
      == claim_beside_disk_jobs(sizes, borrowed, Size(limit), 0)
  }
}

// Only b's two oldest grants can make room for the claim. The claims ahead of it can never have
// their tape, however much disk c gives back.
test "jobs that are no use to a claim don't block it by way of claims that are out of reach" {
  var cluster = Cluster.new([("cpu", 92), ("disk", 10_000), ("memory", 10_000), ("tape", 2)], 30s)
  cluster.add_tenant("d", minimum: [("disk", 100), ("tape", 1)])
  cluster.add_tenant("a", minimum: cpu(12))
  cluster.add_tenant("b", minimum: cpu(80))
  cluster.add_tenant("c", minimum: [("memory", 10_000), ("tape", 1)])
  for name in ["older", "newer"] { cluster.submit(name, "b", cpu(6)) }
  submit_many(edit cluster, "b", 10, cpu(8))
  submit_many(edit cluster, "c", 10_000, [("disk", 1), ("memory", 1)])
  cluster.submit("backup", "c", [("tape", 2)])
  _ = run(edit cluster)
  submit_many(edit cluster, "d", 12, [("disk", 1), ("tape", 1)])
  cluster.submit("claim", "a", cpu(12))
  outcome = cluster.schedule(at(0))
  expect outcome.events == [:noticed("newer", at(30)), :noticed("older", at(30))]
  expect outcome.blocked == List.filled_by(12, n => "d{n + 1}")
}

// As in `claim_beside_disk_jobs`, but d's claims go first. Each asks for one of these amounts of
// disk, which c has borrowed, and for tape that can't be had. Returns the events.
fn claim_behind_others(sizes: [Amount], borrowed: Amount, limit: Size, disks: [Amount]) -> Text {
  whole = Amount(sizes.sum())
  var cluster = Cluster.new([("cpu", whole), ("disk", 20), ("memory", 20), ("tape", 2)], 30s, limit)
  cluster.add_tenant("d", minimum: [("disk", 20), ("tape", 1)])
  cluster.add_tenant("a", minimum: cpu(borrowed))
  cluster.add_tenant("b", minimum: cpu(Amount(whole - borrowed)))
  cluster.add_tenant("c", minimum: [("memory", 10), ("tape", 1)])
  for n, size in sizes { cluster.submit("b{n}", "b", cpu(size)) }
  submit_many(edit cluster, "c", 20, [("disk", 1), ("memory", 1)])
  cluster.submit("backup", "c", [("tape", 2)])
  _ = run(edit cluster)
  for n, disk in disks { cluster.submit("d{n}", "d", [("disk", disk), ("tape", 1)]) }
  cluster.submit("claim", "a", cpu(borrowed))
  "{cluster.schedule(at(0)).events}"
}

test "at any search limit, claims that are plainly out of reach change nothing" (seed: u64) {
  var rng = random.new(seed)
  sizes = List.filled_by(4 + rng.below(6), _ => Amount(2 + rng.below(9)))
  borrowed = Amount(1 + rng.below(sizes.sum()))
  disks = List.filled_by(1 + rng.below(30), _ => Amount(1 + rng.below(20)))
  for limit in [0, 10, 30, 100, 1000] {
    expect claim_behind_others(sizes, borrowed, Size(limit), disks)
      == claim_behind_others(sizes, borrowed, Size(limit), [])
  }
}
