// Stopped work that's submitted again, and could go on stopping other work for ever.
import fairshare { Amount, Notice }
import ./helpers { Cluster, at, both, cpu, next_deadline, run }

fn one_each(resources: [Text]) -> List<(Text, Amount)> { resources.map(r => (copy r, Amount(1))) }

// Each tenant's job is within its minimum, and its loan uses what the other's job needs.
table Job | tenant: Text | request: Text | uses: List<Text> {
  a_loan  | "a"          | "a-loan"      | ["cpu", "tape"]
  a_job   | "a"          | "a-job"       | ["cpu", "gpu", "disk"]
  b_loan  | "b"          | "b-loan"      | ["cpu", "gpu"]
  b_job   | "b"          | "b-job"       | ["cpu", "tape", "disk"]
}

fn submit(edit cluster: Cluster, job: Job) {
  cluster.submit(job.request, job.tenant, one_each(job.uses))
}

fn submit_both(edit cluster: Cluster, tenant: Text) {
  for job in Job.all {
    if job.tenant == tenant { submit(edit cluster, job) }
  }
}

// A job can be taken for its processor, and then the loan for what it borrowed. That leaves their
// tenant with nothing, so its job is a claim again.
fn at_the_first_notices(group: Text? = none) -> Cluster {
  capacity: List<(Text, Amount)> = [("cpu", 2), ("gpu", 1), ("tape", 1), ("disk", 3)]
  var cluster = Cluster.new(capacity, 30s)
  if group is some(name) { cluster.add_tenant(name, minimum: capacity) }
  cluster.add_tenant("a", group, minimum: one_each(["cpu", "gpu", "disk"]))
  cluster.add_tenant("b", group, minimum: one_each(["cpu", "tape", "disk"]))
  cluster.add_tenant("c", group, minimum: one_each(["disk"]))
  cluster.submit("large", "c", [("disk", 2)])
  cluster.submit("idle", "c", [])
  submit_both(edit cluster, "a")
  _ = run(edit cluster)
  submit_both(edit cluster, "b")
  expect run(edit cluster) == "!a-job@30 !a-loan@30"
  cluster
}

// This goes round once, back to where it began.
fn after_one_circle() -> Cluster {
  var cluster = at_the_first_notices()
  expect run(edit cluster, 30) == "-a-job -a-loan +b-job +b-loan"
  submit_both(edit cluster, "a")
  expect run(edit cluster, 30) == "!b-job@60 !b-loan@60"
  expect run(edit cluster, 60) == "-b-job -b-loan +a-job +a-loan"
  submit_both(edit cluster, "b")
  cluster
}

test "two tenants don't stop each other's work for ever, even while others come and go" {
  var cluster = after_one_circle()
  expect run(edit cluster, 60) == "?b-job"
  expect cluster.release("idle")
  expect run(edit cluster, 90) == "?b-job"
}

test "two tenants that obey their notices don't stop each other's work for ever" {
  var cluster = at_the_first_notices()
  for job in each(["a-loan", "a-job"], ["a-job", "a-loan"]) { expect cluster.release(job) }
  expect run(edit cluster, 10) == "+b-job +b-loan"
  submit_both(edit cluster, "a")
  expect run(edit cluster, 10) == "!b-job@40 !b-loan@40"
  for job in each(["b-loan", "b-job"], ["b-job", "b-loan"]) { expect cluster.release(job) }
  expect run(edit cluster, 20) == "+a-job +a-loan"
  submit_both(edit cluster, "b")
  expect run(edit cluster, 20) == "?b-job" and next_deadline(edit cluster, 20) is none
}

// How many tens of seconds a job runs on once it has notice. From 3, it waits to be revoked.
type Delay = Int where 0 <= it <= 3

test "stopped work comes to rest, however each job answers its notice" (
  delays: [Delay; 4],
  is_reversed: Bool,
  asks_after_each: Bool,
  in_one_group: Bool,
) {
  var cluster = at_the_first_notices(if in_one_group { "all" } else { none })
  jobs = if is_reversed { Job.all.reversed() } else { Job.all.map(job => job) }
  for time in 0..600 by 10 {
    for job in jobs {
      some(:under_notice(deadline)) = cluster.status(job.request) else continue
      if delays[Int(job)] == 3 or at(time + 30 - 10 * delays[Int(job)]) < deadline { continue }
      expect cluster.release(job.request)
      if asks_after_each { _ = run(edit cluster, time) }
    }

    _ = run(edit cluster, time)
    for job in Job.all {
      if cluster.status(job.request) is none { submit(edit cluster, job) }
    }

    if cluster.schedule(at(time)).next_deadline is none { return }
  }

  panic("the jobs are still stopping each other")
}

test "a tenant may take the same again once it has given something up, or the terms have changed" {
  var cluster = after_one_circle()
  match each(0..3) {
    0 => expect cluster.withdraw("b-loan")
    1 => cluster.set_minimum("c", one_each(["disk"]))
    else => cluster.set_capacity("disk", 3)
  }

  expect run(edit cluster, 60) == "!a-job@90 !a-loan@90"
}

// a is owed the memory and b the processors, so a's loan can be taken only for its processor.
fn a_borrows_from_b(cpus: Amount, notice: Notice) -> Cluster {
  var cluster = Cluster.new(both(cpus, 1), notice)
  cluster.add_tenant("a", minimum: one_each(["memory"]))
  cluster.add_tenant("b", minimum: cpu(cpus))
  cluster
}

// a starts its loan, and b's claim puts that under notice.
fn lend_and_claim(edit cluster: Cluster, request: Text, time: Int = 0) {
  cluster.submit("loan", "a", both(1, 1))
  expect run(edit cluster, time) == "+loan"
  cluster.submit(request, "b", cpu(1))
  expect run(edit cluster, time) == "!loan@{time + cluster.notice().seconds()}"
}

test "a borrower gives back the same each time that new work claims it" {
  var cluster = a_borrows_from_b(1, 0s)
  for _ in 0..3 {
    lend_and_claim(edit cluster, "claim")
    expect run(edit cluster) == "-loan +claim"
    expect cluster.release("claim")
  }
}

test "a borrower that obeys its notice gives back the same each time that new work claims it" {
  var cluster = a_borrows_from_b(1, 30s)
  for start in [0, 20, 40] {
    lend_and_claim(edit cluster, "claim", start)
    expect cluster.release("loan") and run(edit cluster, start + 10) == "+claim"
    expect cluster.release("claim") and run(edit cluster, start + 20) == ""
  }
}

test "a borrower gets notice again after a claim that was withdrawn just as it obeyed" {
  var cluster = a_borrows_from_b(1, 30s)
  for _ in 0..3 {
    lend_and_claim(edit cluster, "claim")
    if each(false, true) {
      expect cluster.withdraw("claim") and cluster.release("loan")
    } else {
      expect cluster.release("loan") and cluster.withdraw("claim")
    }
  }
}

test "a borrower gets notice again if the claimant's own job ended just as it obeyed" {
  var cluster = a_borrows_from_b(2, 30s)
  cluster.submit("b0", "b", one_each(["cpu"]))
  expect run(edit cluster) == "+b0"
  for n in 1..=3 {
    lend_and_claim(edit cluster, "b{n}")
    ended: List<Text> = ["loan", "b{n - 1}"]
    for job in if each(false, true) { ended } else { ended.reversed() } {
      expect cluster.release(job)
    }

    expect run(edit cluster) == "+b{n}"
  }
}
