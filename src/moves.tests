// The question that an operator is asked before a pole's move overloads a wire.
import test_tabs { BrowserTab, css }
import server/scenarios { TestClient, wait }
import ../share/hours { whole_day }
import ../share/stretches { Stretch, turbine }
import ../share/watts { watts_text }
import ./main { play }
import ./poles { Overload, Wiring }
import ./supply
import ./village {
  apply, bazaar, mill, offer, record_load, rewire, ridge, school, set_up_village, wiring_of,
}

with scenarios, test_tabs

fn begin_move(operator: TestClient, pole: Int, feed: Str) -> BrowserTab {
  tab = operator.open_tab("/line?pole={pole}")
  tab.click("Edit")
  tab.type("Fed from", feed)
  tab
}

// It's empty if nothing is being asked.
fn warning(tab: BrowserTab) -> Text { tab.texts(css("dialog.confirm p")).join(" ") }

test "a move that would overload a wire asks first, and the operator can go back or ahead" {
  play(() => {
    operator = set_up_village()
    _ = record_load(operator, ridge, 4_000, [18, 19])
    tab = begin_move(operator, ridge, "School")
    tab.click("Save")
    expect warning(tab)
      == "The wire to School has a limit of 3,000 W, and would carry 4,000 W in its busiest hour."
    (answer, feed) = each(("Go back", turbine), ("Move it", school))
    tab.click(answer)
    expect wiring_of(operator, ridge).fed_from == feed
  })
}

test "a move that reaches a wire's limit exactly asks nothing" {
  play(() => {
    operator = set_up_village()
    _ = record_load(operator, ridge, 4_000, [18, 19])
    tab = begin_move(operator, ridge, "Mill")
    tab.click("Save")
    expect warning(tab) == "" and wiring_of(operator, ridge).fed_from == mill
  })
}

// Bazaar's own wire is overloaded already, and is no worse for the move.
test "a move counts all that the pole feeds, and an overload that worsens outside the busiest hour" {
  play(() => {
    operator = set_up_village()
    _ = record_load(operator, mill, 3_500, [9])
    _ = record_load(operator, school, 3_000, [9])
    _ = record_load(operator, ridge, 5_001, [9])
    _ = record_load(operator, ridge, 12_000, [18])
    tab = begin_move(operator, bazaar, "Ridge")
    tab.click("Save")
    expect warning(tab)
      == "The wire to Ridge has a limit of 5,000 W, and would carry 12,000 W in its busiest hour."
  })
}

test "a weaker wire counts as part of a move, but asks nothing by itself" {
  play(() => {
    operator = set_up_village()
    _ = record_load(operator, ridge, 4_000, [18])
    (feed, expected) = each(
      ("Turbine", ""),
      (
        "Mill",
        "The wire to Ridge has a limit of 3,999 W, and would carry 4,000 W in its busiest hour.",
      ),
    )
    tab = begin_move(operator, ridge, feed)
    tab.type("Watts that its wire can carry", "3999")
    tab.click("Save")
    expect warning(tab) == expected
    expect wiring_of(operator, ridge).wire_watts == if expected == "" { 3_999 } else { 5_000 }
  })
}

test "a move that would leave an open offer without room is refused, with no question" {
  play(() => {
    operator = set_up_village()
    offer(operator, apply(operator, ridge, 4_000, [18]), [18])
    tab = begin_move(operator, ridge, "School")
    tab.click("Save")
    expect warning(tab) == "" and tab.has_text(css("dialog"), "Withdraw that offer first.")
    expect wiring_of(operator, ridge).fed_from == turbine
  })
}

test "if the load changes while the question is open, the operator is asked again" {
  play(() => {
    operator = set_up_village()
    _ = record_load(operator, ridge, 4_000, [18])
    tab = begin_move(operator, ridge, "School")
    tab.click("Save")
    _ = record_load(operator, mill, 2_500, [18])
    tab.click("Move it")
    expect warning(tab)
      .starts_with("The wire to Bazaar has a limit of 6,000 W, and would carry 6,500 W")
    expect wiring_of(operator, ridge).fed_from == turbine
    tab.click("Move it")
    expect wiring_of(operator, ridge).fed_from == school
  })
}

test "if the load changes while a move is on its way to the server, the operator is asked" {
  play(() => {
    operator = set_up_village()
    _ = record_load(operator, ridge, 2_000, [18])
    tab = begin_move(operator, ridge, "School")
    tab.set_network(:late_request(1s))
    tab.click("Save")
    _ = record_load(operator, school, 2_000, [18])
    wait(5s)
    expect wiring_of(operator, ridge).fed_from == turbine
    expect warning(tab)
      == "The wire to School has a limit of 3,000 W, and would carry 4,000 W in its busiest hour."
    tab.click("Move it")
    expect wiring_of(operator, ridge).fed_from == school
  })
}

type Pole = Int where 1 <= it <= 4
type Feed = Int where 0 <= it <= 4
type Kilowatts = Int where 1 <= it <= 6
data Load { pole: Pole, kilowatts: Kilowatts, is_late: Bool }

fn Load.record(self, operator: TestClient) {
  _ = record_load(operator, @pole, 1_000 * @kilowatts, [if @is_late { 23 } else { 0 }])
}

fn excess(line: [Stretch], id: Int, hour: Int) -> Int {
  wire = line.first_where(it => it.id == id) else panic("no such pole")
  max(0, wire.load[hour] - wire.limit)
}

fn worsened(before: [Stretch], after: [Stretch]) -> List<Overload> {
  worse = after.filter(wire => {
    whole_day.any(hour => excess(after, wire.id, hour) > excess(before, wire.id, hour))
  })

  worse.map(wire => Overload {
    pole_name: wire.name,
    limit: wire.limit,
    peak: wire.load.max() else 0,
  })
}

// Each move is then made, so that what was foretold can be compared with what happened.
test "whatever is moved, the question names just the wires that the move leaves more overloaded" (
  loads: [Load; 4],
  pole: Pole,
  pick: Feed,
  new_wire: Kilowatts?,
) {
  set_time_limit(2m)
  play(() => {
    operator = set_up_village()
    for load in loads { load.record(operator) }
    before = operator.send(Server.supply.stretches())
    feeds = before.filter(it => not it.route.has(pole))
    was = wiring_of(operator, pole)
    fed_from = feeds[pick % feeds.size].id
    wire_watts = new_wire.map(kilowatts => 1_000 * kilowatts) else was.wire_watts
    told = operator.send(Server.poles.overloads_after(pole, Wiring { ..was, fed_from, wire_watts }))
    expect operator.send(Server.supply.stretches()) == before

    rewire(operator, pole, fed_from, wire_watts)
    expect told == worsened(before, operator.send(Server.supply.stretches()))
  })
}

// The operator presses Save, and then agrees to each question. A load is recorded while each of the
// first presses is on its way.
test "whatever is recorded meanwhile, a move only causes the overloads that were last agreed to" (
  loads: [Load; 2],
  is_to_mill: Bool,
) {
  set_time_limit(2m)
  play(() => {
    operator = set_up_village()
    _ = record_load(operator, ridge, 2_000, [0, 23])
    tab = begin_move(operator, ridge, if is_to_mill { "Mill" } else { "School" })
    var agreed = ""
    for press in 0..=loads.size {
      tab.set_network(:late_request(1s), optional: true)
      tab.click(if agreed == "" { "Save" } else { "Move it" })
      if loads.get(press) is some(load) { load.record(operator) }
      wait(5s)
      if warning(tab) == "" { break }
      agreed = warning(tab)
    }

    // Moving it back shows what the move did.
    expect wiring_of(operator, ridge).fed_from == if is_to_mill { mill } else { school }
    after = operator.send(Server.supply.stretches())
    rewire(operator, ridge, turbine, 5_000)
    for wire in worsened(operator.send(Server.supply.stretches()), after) {
      expect agreed.contains(
        "{wire.pole_name} has a limit of {watts_text(wire.limit)}, and would carry {watts_text(wire.peak)}"
      )
    }
  })
}
