import fairshare { Amount, Scheduler }

pub type Cluster = Scheduler<Text, Text, Text>

pub fn cpu(amount: Amount) -> List<(Text, Amount)> { [("cpu", amount)] }

pub fn both(cpus: Amount, memory: Amount) -> List<(Text, Amount)> {
  [("cpu", cpus), ("memory", memory)]
}

// Submits requests called a1, a2 and so on, for the tenant a.
pub fn submit_many(edit cluster: Cluster, tenant: Text, count: Size, demand: [(Text, Amount)]) {
  for n in 1..=count { cluster.submit("{tenant}{n}", tenant, demand) }
}

pub fn at(seconds: Int) -> Moment { Moment.from_seconds(seconds) }

// Schedules, and describes what happened: +a1 is a grant, !a1@30 a notice and its deadline, ~a1 a
// grant that's spared, -a1 one that's revoked, [a1@60 a reservation and its end, ]a1 one that
// lapses, and ?a1 a claim that's blocked.
pub fn run(edit cluster: Cluster, seconds: Int = 0) -> Text {
  outcome = cluster.schedule(at(seconds))
  words = outcome.events.map(event => match event {
    :granted(request) => "+{request}"
    :noticed(request, deadline) => "!{request}@{deadline.seconds()}"
    :spared(request) => "~{request}"
    :revoked(request) => "-{request}"
    :reserved(request, until) => "[{request}@{until.seconds()}"
    :lapsed(request) => "]{request}"
  })

  (words + outcome.blocked.map(request => "?{request}")).join(" ")
}

// Schedules at a time when nothing should happen.
pub fn next_deadline(edit cluster: Cluster, seconds: Int) -> Moment? {
  outcome = cluster.schedule(at(seconds))
  expect outcome.events == []
  outcome.next_deadline
}
