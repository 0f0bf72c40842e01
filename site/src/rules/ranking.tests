test "arrivals up to 5 ms apart are accepted in either order" {
  expect is_accepted([20, 25, 90]) and is_accepted([25, 20, 90]) and is_accepted([20, 20])
  expect first_mistake([26, 20, 90]) == some((0, 1))
}

test "a chain of ties doesn't excuse the pair at its ends" {
  expect first_mistake([30, 25, 20]) == some((0, 2))
}

expect is_accepted([]) and is_accepted([7])
