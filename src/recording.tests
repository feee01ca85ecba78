// Recording a connection that was there before the app.
import test_tabs { BrowserTab, css }
import server/scenarios { TestClient, wait }
import ../share/hours { between, hours_text, unbroken }
import ../share/stretches { turbine }
import ./account { joined }
import ./main { play }
import ./readings { column }
import ./requests
import ./village {
  application, apply, bazaar, disconnect, mill, offer, record_load, rewire, ridge, school, seen,
  set_output, set_up_village, stretch,
}
import ./connections

with scenarios, test_tabs

test "a recorded connection counts as load, and has to fit beside open offers" {
  play(() => {
    (operator, sita) = (set_up_village(), joined("sita"))
    offer(operator, apply(sita, mill, 3_000, [18]), [18])
    expect record_load(operator, mill, 1_001, [18]) fails e and e.message.contains("wire to Mill")
    id = record_load(operator, mill, 1_000, [18])
    expect stretch(sita, bazaar).load[18] == 4_000 and stretch(sita, bazaar).offered[18] == 3_000
    expect seen(sita, id) fails e and e.kind is :not_found
    expect record_load(sita, ridge, 100, [18]) fails e and e.kind is :forbidden
  })
}

test "a connection is corrected while the river is low, and its power isn't offered to others" {
  play(() => {
    (operator, sita) = (set_up_village(), joined("sita"))
    _ = record_load(operator, ridge, 2_000, [18])
    at_wrong_pole = record_load(operator, mill, 3_000, [9, 18])
    set_output(operator, 4_000)
    disconnect(operator, at_wrong_pole)
    _ = operator.post_call(Server.connections.record(application(school, 3_000, [9, 18]), agreed: [
      18,
    ]))

    id = apply(sita, ridge, 2_000, [9, 12, 18])
    expect offer(operator, id, [each(9, 18)]) fails e and e.message.contains("overload the turbine")
    expect stretch(sita, turbine).overloaded_hours() == [18]
    offer(operator, id, [12])
  })
}

// ## The question that an operator is asked before one overloads the line

// Fills in 3,700 W at Mill, 9 am–4 pm.
fn begin_flour_mill(operator: TestClient) -> BrowserTab {
  tab = operator.open_tab("/desk/record")
  tab.click("Mill")
  tab.click("Flour mill, 3,700 W")
  tab.type("Pole", "Mill")
  tab
}

// It's empty if nothing is being asked. This leaves out the joiners that keep a span on one line.
fn question(tab: BrowserTab) -> Text {
  tab.texts(css("dialog.confirm h2")).join(" ").replace("\u{2060}", "")
}

fn flour_mills(operator: TestClient) -> Int {
  operator.send(Server.requests.everyones()).count(it => it.case.application.title == "Flour mill")
}

test "an operator records a connection, and is asked first if the next doesn't fit" {
  play(() => {
    tab = set_up_village().open_tab("/desk")
    expect tab.is_visible("Nobody is waiting for an answer.")
    tab.click("Record a connection")
    for _ in 0..2 {
      tab.click("Mill")
      tab.click("Flour mill, 3,700 W")
      tab.type("Pole", "Mill")
      tab.click("Record")
    }

    expect tab.is_visible("This overloads the line: {unbroken("9 am–4 pm")}.")
    (answer, count) = each(("Go back", 1), ("Record it", 2))
    tab.click(answer)
    tab.click("Back to the desk")
    expect column(tab, 1) == List.filled(count, Text("Flour mill"))
    expect column(tab, 6) == List.filled(count, Text("9 am–4 pm"))
  })
}

test "an operator whose signal dropped is asked about a load that was recorded meanwhile" {
  play(() => {
    operator = set_up_village()
    tab = begin_flour_mill(operator)
    tab.set_network(:offline)
    _ = record_load(operator, mill, 3_000, [9])
    tab.click("Record")
    wait(5s)
    tab.set_network(:ok)
    wait(10s)
    expect stretch(operator, mill).load[9] == 3_000
    expect question(tab) == "This overloads the line: 9 am–10 am."

    tab.click("Go back")
    if each(false, true) { tab.reload() }
    expect tab.value("Power in watts") == "3700" and tab.value("Short description") == "Flour mill"
    tab.click("Record")
    expect question(tab) == "This overloads the line: 9 am–10 am."
    tab.click("Record it")
    expect stretch(operator, mill).load[9] == 6_700 and flour_mills(operator) == 1
    expect tab.value("Power in watts") == ""
  })
}

test "an operator whose signal dropped is asked about a limit that was lowered meanwhile" {
  play(() => {
    operator = set_up_village()
    tab = begin_flour_mill(operator)
    tab.set_network(:offline)
    rewire(operator, mill, bazaar, 3_699)
    tab.click("Record")
    tab.set_network(:ok)
    wait(10s)
    expect flour_mills(operator) == 0 and question(tab) == "This overloads the line: 9 am–4 pm."
  })
}

test "if another hour fills up while the question is open, the operator is asked about both" {
  play(() => {
    operator = set_up_village()
    _ = record_load(operator, mill, 3_000, [9])
    tab = begin_flour_mill(operator)
    tab.click("Record")
    expect question(tab) == "This overloads the line: 9 am–10 am."
    _ = record_load(operator, mill, 3_000, [14])
    tab.click("Record it")
    expect flour_mills(operator) == 0
    expect question(tab) == "This overloads the line: 9 am–10 am, 2 pm–3 pm."
    tab.click("Record it")
    load = stretch(operator, mill).load
    expect load[9] == 6_700 and load[14] == 6_700 and flour_mills(operator) == 1
  })
}

test "a connection that reaches a wire's limit exactly is recorded with no question" {
  play(() => {
    operator = set_up_village()
    tab = begin_flour_mill(operator)
    tab.type("Power in watts", "4000")
    tab.click("Record")
    expect question(tab) == "" and stretch(operator, mill).load[9] == 4_000
  })
}

test "after going back, a connection that has come to fit is recorded with no question" {
  play(() => {
    operator = set_up_village()
    in_the_way = record_load(operator, mill, 3_000, [9])
    tab = begin_flour_mill(operator)
    tab.click("Record")
    tab.click("Go back")
    expect not tab.has_text(css("form"), "wasn't recorded")
    disconnect(operator, in_the_way)
    tab.click("Record")
    expect question(tab) == "" and stretch(operator, mill).load[9] == 3_700
  })
}

test "agreeing to an overload doesn't take an open offer's power, and the form stays filled in" {
  play(() => {
    (operator, sita) = (set_up_village(), joined("sita"))
    offer(operator, apply(sita, mill, 2_000, between(9, 12)), between(9, 12))
    tab = begin_flour_mill(operator)
    tab.click("Record")
    expect question(tab) == "This overloads the line: 9 am–noon."
    tab.click("Record it")
    expect tab.has_text(
      css("form"),
      "An open offer to sita would then overload the wire to Mill at {unbroken("9 am–10 am")}. Withdraw that offer first.",
    )
    expect tab.value("Power in watts") == "3700" and tab.value("Short description") == "Flour mill"
    expect stretch(operator, mill).load[9] == 2_000
  })
}

test "the question gives hours that run past midnight as one span, and a whole day as that" {
  play(() => {
    operator = set_up_village()
    _ = record_load(operator, mill, 3_900, [6] + between(22, 2))
    tab = begin_flour_mill(operator)
    tab.click("All day")
    tab.type("Power in watts", "200")
    tab.click("Record")
    expect question(tab) == "This overloads the line: 6 am–7 am, 10 pm–2 am."
    tab.click("Go back")
    tab.type("Power in watts", "4001")
    tab.click("Record")
    expect question(tab) == "This overloads the line: all day."
  })
}

test "a connection is recorded once if the reply is lost, whether or not there was a question" {
  play(() => {
    operator = set_up_village()
    is_asked = each(false, true)
    if is_asked { _ = record_load(operator, mill, 3_000, [9]) }
    tab = begin_flour_mill(operator)
    if is_asked { tab.click("Record") }
    tab.set_network(:lost_reply(1))
    tab.click(if is_asked { "Record it" } else { "Record" })
    if each(false, true) {
      tab.reload()
      wait(1m)
      tab.click("Record")
      if question(tab) != "" { tab.click("Record it") }
    }

    wait(1m)
    expect flour_mills(operator) == 1 and question(tab) == ""
  })
}

type Pole = Int where 1 <= it <= 4
type Kilowatts = Int where 1 <= it <= 8
type Hour = Int where 8 <= it <= 12

// What's done on another device.
type Meanwhile = load(Pole, Kilowatts, Hour) | output(Kilowatts) | rewire_mill(Bool, Kilowatts)

// When that's done: before a press, while the screen has no signal, or while the save is on its
// way.
type Timing = in_sight | offline | in_flight

fn Meanwhile.happen(self, operator: TestClient) {
  match self {
    :load(pole, kilowatts, hour) => _ = record_load(operator, pole, 1_000 * kilowatts, [hour])
    :output(kilowatts) => set_output(operator, 3_000 + 1_000 * kilowatts)
    :rewire_mill(is_moved, kilowatts) =>
      rewire(operator, mill, if is_moved { ridge } else { bazaar }, 2_700 + 1_000 * kilowatts)
  }
}

// The flour mill's hours in which `more` watts at Mill would leave a stretch over its limit.
fn hours_over_limit(operator: TestClient, more: Int) -> List<Int> {
  way = stretch(operator, mill).route.map(id => stretch(operator, id))
  between(9, 16).filter(hour => way.any(it => it.load[hour] + more > it.limit))
}

// The operator presses Record, and then agrees to each question.
test "whatever happens meanwhile, a connection is recorded just when each overloaded hour is agreed" (
  earlier: [Meanwhile; 2],
  presses: [(Meanwhile, Timing); 3],
) {
  set_time_limit(2m)
  play(() => {
    operator = set_up_village()
    for change in earlier { change.happen(operator) }
    tab = begin_flour_mill(operator)
    var agreed = List<Int>()
    for (change, timing) in presses {
      if timing is :offline { tab.set_network(:offline) }
      if timing is :in_flight { tab.set_network(:late_request(1s), optional: true) }
      if timing is not :in_flight { change.happen(operator) }
      tab.click(if agreed.is_empty() { "Record" } else { "Record it" })
      if timing is :in_flight { change.happen(operator) }
      tab.set_network(:ok)
      wait(10s)

      saved = flour_mills(operator)
      overloaded = hours_over_limit(operator, if saved == 0 { 3_700 } else { 0 })
      expect saved == if overloaded.all(hour => agreed.has(hour)) { 1 } else { 0 }
      if saved == 1 { return }
      expect question(tab) == "This overloads the line: {hours_text(overloaded)}."
      agreed = overloaded
    }
  })
}
