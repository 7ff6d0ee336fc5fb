import fairshare { Scheduler }

// Schedules at this time, and prints how much happened and how long it took.
pub fn time<Tenant: Key + Copy + Owned>(
  edit cluster: Scheduler<Tenant, Text, Int>,
  label: Str,
  seconds: Int,
) {
  start = Clock.monotonic()
  outcome = cluster.schedule(Moment.from_seconds(seconds))
  took = Clock.monotonic() - start
  Console.print(
    "{label}: {outcome.events.size} events, {outcome.blocked.size} blocked, {took.ms()} ms"
  )
}
