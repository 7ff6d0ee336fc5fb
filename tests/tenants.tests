import fairshare { Scheduler }

fn cluster() -> Scheduler<Text, Text> { Scheduler<Text, Text>.new([("cpu", 10), ("memory", 20)]) }

test "top-level minimums may use all of the capacity, but no more" {
  var scheduler = cluster()
  scheduler.add_tenant("a", minimum: [("cpu", 6), ("memory", 15)])
  expect scheduler.add_tenant("b", minimum: [
    ("cpu", 4),
    ("memory", 6),
  ]) fails :minimums_cannot_be_met("memory")

  expect scheduler.add_tenant("b", minimum: [("cpu", 4), ("memory", 5)]) succeeds
}

test "a member's minimum is carved out of its group's" {
  var scheduler = cluster()
  scheduler.add_tenant("group", minimum: [("cpu", 6)])
  scheduler.add_tenant("a", parent: "group", minimum: [("cpu", 4)])
  expect scheduler.add_tenant("b", parent: "group", minimum: [
    ("cpu", 3),
  ]) fails :minimums_cannot_be_met("cpu")

  expect scheduler.add_tenant("b", parent: "group", minimum: [("cpu", 2)]) succeeds
  expect scheduler.add_tenant("outsider", minimum: [("cpu", 4)]) succeeds
}

test "minimums whose total would overflow are refused" {
  most = Int.max_value()
  var scheduler = Scheduler<Text, Text>.new([("bytes", most)])
  scheduler.add_tenant("a", minimum: [("bytes", most)])
  expect scheduler.add_tenant("b", minimum: [("bytes", most)]) fails :minimums_cannot_be_met(
    "bytes"
  )
}

test "unknown and repeated names are refused" {
  expect Scheduler<Text, Text>.new([("cpu", 1), ("cpu", 2)]) fails :repeated_resource("cpu")
  var scheduler = cluster()
  scheduler.add_tenant("a")
  expect scheduler.add_tenant("a") fails :tenant_exists
  expect scheduler.add_tenant("b", parent: "b") fails :unknown_tenant
  expect scheduler.add_tenant("b", minimum: [("gpu", 1)]) fails :unknown_resource("gpu")
  expect scheduler.add_tenant("b", minimum: [("cpu", 0), ("cpu", 1)]) fails :repeated_resource(
    "cpu"
  )
}
