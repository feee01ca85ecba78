fn line_of(feeds: [(Int, Int)]) -> Line {
  poles = Map.of(feeds, ((id, fed_from)) => (id, Pole { name: "Pole", fed_from, wire_watts: 500 }))
  Line { output: 1_000, poles }
}

test "a route goes from a pole back to the turbine, and leaves out other branches" {
  line = line_of([(1, turbine), (2, 1), (3, 1), (4, 2)])
  expect line.route(4) == [4, 2, 1, turbine]
  expect line.route(3) == [3, 1, turbine]
  expect line.route(turbine) == [turbine]
}

test "a route may pass through every pole" {
  expect line_of([(1, turbine), (2, 1), (3, 2)]).route(3) == [3, 2, 1, turbine]
}

test "there's no route from a pole that's missing, cut off or in a loop" {
  expect line_of([(1, 2), (2, 1), (3, 3), (4, 9)]).route(each(1, 3, 4, 5)).is_empty()
}

test "each branch is listed after its pole" {
  expect line_of([(1, turbine), (2, turbine), (3, 1), (4, 2), (5, 3)]).in_order()
    == [turbine, 1, 3, 5, 2, 4]
}
