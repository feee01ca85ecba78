// It carries `evening` watts at 6 pm, and nothing in any other hour.
fn stretch(take route: List<Int>, limit: Int, evening: Int) -> Stretch {
  load = whole_day.map(hour => if hour == 18 { evening } else { 0 })
  Stretch { id: route[0], name: "Pole", route, limit, load, offered: List.filled(24, 0) }
}

fn sample() -> List<Stretch> {
  [
    stretch([0], 1_000, 900),
    stretch([1, 0], 600, 200),
    stretch([2, 1, 0], 800, 0),
    stretch([3, 0], 500, 700),
  ]
}

test "a path runs from the turbine to its pole" {
  expect path_to(sample(), 2).map(it => it.id) == [0, 1, 2]
  expect path_to(sample(), 9).is_empty()
}

test "the tightest stretch on the way decides each hour" {
  path = path_to(sample(), 2)
  expect spare_along(path, 12) == 600 and bottleneck(path, [12])?.id == 1
  expect spare_along(path, 18) == 100 and bottleneck(path, [12, 18])?.id == turbine
  expect fitting_hours(path, 100, [12, 18]) == [12, 18]
  expect fitting_hours(path, 101, [12, 18]) == [12]
  expect fitting_hours(path, 601, [12, 18]).is_empty()
}

test "an overloaded wire has nothing to spare" {
  expect sample()[3].overloaded_hours() == [18] and sample()[3].busiest_hour() == 18
  expect spare_along(path_to(sample(), 3), 18) == 0
}

test "only a full stretch is 100% used" {
  expect [999, 1_000, 1_001].map(watts => stretch([0], 1_000, watts).percent_used(18))
    == [99, 100, 101]
  expect stretch([0], 0, 0).percent_used(18) == 0
}
