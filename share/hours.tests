test "chosen hours are put in order, and a choice of none or of no real hour is refused" {
  expect to_hours([19, 0, 19, 23]) is some(hours) and hours == [0, 19, 23]
  expect to_hours([]) is none
  expect to_hours([5, each(-1, 24)]) is none
}

test "a span of hours may pass midnight" {
  expect between(17, 20) == [17, 18, 19]
  expect between(22, 2) == [0, 1, 22, 23]
}

test "hours are written as runs, each up to the end of its last hour" {
  expect hours_text([18]) == "6 pm–7 pm"
  expect hours_text([5, 6, 7, 11, 23]) == "5 am–8 am, 11 am–noon, 11 pm–midnight"
  expect hours_text([0, 1, 12, 22, 23]) == "noon–1 pm, 10 pm–2 am"
  expect hours_text(between(19, 18)) == "7 pm–6 pm"
  expect hours_text(whole_day) == "all day"
}

expect unbroken("6 pm–8 pm") == "6\u{a0}pm–\u{2060}8\u{a0}pm"
