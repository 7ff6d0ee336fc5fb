import fairshare { Amount, Scheduler }

pub type Cluster = Scheduler<Text, Text, Text>

pub fn cpu(amount: Amount) -> List<(Text, Amount)> { [("cpu", amount)] }

pub fn both(cpus: Amount, memory: Amount) -> List<(Text, Amount)> {
  [("cpu", cpus), ("memory", memory)]
}

// Submits requests called a1, a2 and so on, for the tenant a.
pub fn submit_many(edit cluster: Cluster, tenant: Text, count: Size, demand: [(Text, Amount)]) {
  for n in 1..=count { cluster.submit("{tenant}{n}", tenant, demand) }
}

// Schedules, and describes what happened, as in "+a1 +b1" for two grants.
pub fn run(edit cluster: Cluster) -> Text {
  words = cluster.schedule().map(event => match event {
    :granted(request) => "+{request}"
  })

  words.join(" ")
}
