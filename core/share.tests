test "the resource with the largest fraction is the dominant one" {
  expect dominant([3, 12], [9, 18], 1) == Share { held: 12, capacity: 18, weight: 1 }
  expect dominant([6, 2], [9, 18], 5) == Share { held: 6, capacity: 9, weight: 5 }
}

test "a resource with no capacity doesn't count" {
  expect dominant([0, 1], [0, 4], 1) == Share { held: 1, capacity: 4, weight: 1 }
}

test "twice the weight makes up for holding twice as much" {
  light = dominant([2], [10], 1)
  heavy = dominant([4], [10], 2)
  expect not light.is_below(heavy) and not heavy.is_below(light)
  expect dominant([3], [10], 2).is_below(light)
}

test "the largest shares are told apart by one unit" {
  most = Int.max_value()
  expect dominant([most - 1], [most], most).is_below(dominant([most], [most], most))
  expect dominant([most], [most], most).is_below(dominant([most], [most], most - 1))
}
