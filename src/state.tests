// These tests break each rule on purpose. The mutations never do, so nothing else would notice if a
// rule were weakened or removed.

// The turbine gives 1,000 W. It feeds pole 1 by a wire of 600 W, and that feeds pole 2 by 800 W.
fn sample() -> State {
  var village = State { output: 1_000 }
  put_pole(edit village, 1, fed_from: 0, wire_watts: 600)
  put_pole(edit village, 2, fed_from: 1, wire_watts: 800)
  village
}

fn put_pole(edit db: State, id: Int, fed_from: Int = 0, wire_watts: Int = 100) {
  db.poles.put(id, Pole { name: "Pole {id}", fed_from, wire_watts })
}

// Returns the rule that stops `user_id` from making this edit, or "". Only Ram is an operator.
fn broken_rule(user_id: Str, make_edit: fn(edit State)) -> Text {
  role = if user_id == "ram" { Role.operator } else { Role.villager }
  before = sample()
  var after = copy before, tx = saved_state.fake_tx(user_id, Moment.epoch(), role.rank())
  make_edit(edit after)
  saved_state.run_rules(before, after, edit tx)
  if tx.broken_rule is some(error) { "{error.text()}" } else { "" }
}

test "only an operator can set someone else's name" {
  expect broken_rule(each("sita", "ram"), db => db.names.put("sita", "Sita")) == ""
  expect broken_rule("hari", db => db.names.put("sita", "Sita")).contains("someone else's name")
}

test "only an operator changes the turbine or the line" {
  expect broken_rule("ram", db => { db.output = 2_000 }) == ""
  expect broken_rule("ram", db => put_pole(edit db, 3)) == ""
  expect broken_rule("sita", db => { db.output = 2_000 }).contains("only an operator")
  expect broken_rule("sita", db => put_pole(edit db, 3)).contains("only an operator")
}

test "every pole has a way back to the turbine" {
  expect broken_rule("ram", db => put_pole(edit db, 1, fed_from: each(1, 2, 9)))
    .contains("way back")
  expect broken_rule("ram", db => db.poles.remove(1)).contains("way back")
}
