// The question that an operator is asked before a recorded connection overloads the line.
import test_tabs { BrowserTab, css }
import server/scenarios { TestClient, wait }
import ../share/hours { between, hours_text }
import ./main { play }
import ./requests
import ./village {
  bazaar, disconnect, mill, record_load, rewire, ridge, set_output, set_up_village, stretch,
}

with scenarios, test_tabs

// Fills in 3,700 W at Mill, 9 am–4 pm.
fn begin_flour_mill(operator: TestClient) -> BrowserTab {
  tab = operator.open_tab("/desk/record")
  tab.click("Mill")
  tab.click("Flour mill, 3,700 W")
  tab.type("Pole", "Mill")
  tab
}

// It's empty if nothing is being asked. This leaves out the joiners that keep a span on one line.
fn question(tab: BrowserTab) -> Text {
  tab.texts(css("dialog.confirm h2")).join(" ").replace("\u{2060}", "")
}

fn flour_mills(operator: TestClient) -> Int {
  operator.send(Server.requests.everyones()).count(it => it.case.application.title == "Flour mill")
}

test "an operator whose signal dropped is asked about a load that was recorded meanwhile" {
  play(() => {
    operator = set_up_village()
    tab = begin_flour_mill(operator)
    tab.set_network(:offline)
    _ = record_load(operator, mill, 3_000, [9])
    tab.click("Record")
    wait(5s)
    tab.set_network(:ok)
    wait(10s)
    expect stretch(operator, mill).load[9] == 3_000
    expect question(tab) == "This overloads the line: 9 am–10 am."

    tab.click("Go back")
    if each(false, true) { tab.reload() }
    expect tab.value("Power in watts") == "3700" and tab.value("Short description") == "Flour mill"
    tab.click("Record")
    expect question(tab) == "This overloads the line: 9 am–10 am."
    tab.click("Record it")
    expect stretch(operator, mill).load[9] == 6_700 and flour_mills(operator) == 1
    expect tab.value("Power in watts") == ""
  })
}

test "an operator whose signal dropped is asked about a limit that was lowered meanwhile" {
  play(() => {
    operator = set_up_village()
    tab = begin_flour_mill(operator)
    tab.set_network(:offline)
    rewire(operator, mill, bazaar, 3_699)
    tab.click("Record")
    tab.set_network(:ok)
    wait(10s)
    expect flour_mills(operator) == 0 and question(tab) == "This overloads the line: 9 am–4 pm."
  })
}

test "if another hour fills up while the question is open, the operator is asked about both" {
  play(() => {
    operator = set_up_village()
    _ = record_load(operator, mill, 3_000, [9])
    tab = begin_flour_mill(operator)
    tab.click("Record")
    expect question(tab) == "This overloads the line: 9 am–10 am."
    _ = record_load(operator, mill, 3_000, [14])
    tab.click("Record it")
    expect flour_mills(operator) == 0
    expect question(tab) == "This overloads the line: 9 am–10 am, 2 pm–3 pm."
    tab.click("Record it")
    load = stretch(operator, mill).load
    expect load[9] == 6_700 and load[14] == 6_700 and flour_mills(operator) == 1
  })
}

test "a connection that reaches a wire's limit exactly is recorded with no question" {
  play(() => {
    operator = set_up_village()
    tab = begin_flour_mill(operator)
    tab.type("Power in watts", "4000")
    tab.click("Record")
    expect question(tab) == "" and stretch(operator, mill).load[9] == 4_000
  })
}

test "after going back, a connection that has come to fit is recorded with no question" {
  play(() => {
    operator = set_up_village()
    in_the_way = record_load(operator, mill, 3_000, [9])
    tab = begin_flour_mill(operator)
    tab.click("Record")
    tab.click("Go back")
    expect not tab.has_text(css("form"), "wasn't recorded")
    disconnect(operator, in_the_way)
    tab.click("Record")
    expect question(tab) == "" and stretch(operator, mill).load[9] == 3_700
  })
}

test "a connection is recorded once if the reply is lost, whether or not there was a question" {
  play(() => {
    operator = set_up_village()
    is_asked = each(false, true)
    if is_asked { _ = record_load(operator, mill, 3_000, [9]) }
    tab = begin_flour_mill(operator)
    if is_asked { tab.click("Record") }
    tab.set_network(:lost_reply(1))
    tab.click(if is_asked { "Record it" } else { "Record" })
    if each(false, true) {
      tab.reload()
      wait(1m)
      tab.click("Record")
      if question(tab) != "" { tab.click("Record it") }
    }

    wait(1m)
    expect flour_mills(operator) == 1 and question(tab) == ""
  })
}

type Pole = Int where 1 <= it <= 4
type Kilowatts = Int where 1 <= it <= 8
type Hour = Int where 8 <= it <= 12

// What's done on another device.
type Meanwhile = load(Pole, Kilowatts, Hour) | output(Kilowatts) | rewire_mill(Bool, Kilowatts)

// When that's done: before a press, while the screen has no signal, or while the save is on its
// way.
type Timing = in_sight | offline | in_flight

fn Meanwhile.happen(self, operator: TestClient) {
  match self {
    :load(pole, kilowatts, hour) => _ = record_load(operator, pole, 1_000 * kilowatts, [hour])
    :output(kilowatts) => set_output(operator, 3_000 + 1_000 * kilowatts)
    :rewire_mill(is_moved, kilowatts) =>
      rewire(operator, mill, if is_moved { ridge } else { bazaar }, 2_700 + 1_000 * kilowatts)
  }
}

// The flour mill's hours in which `more` watts at Mill would leave a stretch over its limit.
fn hours_over_limit(operator: TestClient, more: Int) -> List<Int> {
  way = stretch(operator, mill).route.map(id => stretch(operator, id))
  between(9, 16).filter(hour => way.any(it => it.load[hour] + more > it.limit))
}

// The operator presses Record, and then agrees to each question.
test "whatever happens meanwhile, a connection is recorded just when each overloaded hour is agreed" (
  earlier: [Meanwhile; 2],
  presses: [(Meanwhile, Timing); 3],
) {
  set_time_limit(2m)
  play(() => {
    operator = set_up_village()
    for change in earlier { change.happen(operator) }
    tab = begin_flour_mill(operator)
    var agreed = List<Int>()
    for (change, timing) in presses {
      if timing is :offline { tab.set_network(:offline) }
      if timing is :in_flight { tab.set_network(:late_request(1s), optional: true) }
      if timing is not :in_flight { change.happen(operator) }
      tab.click(if agreed.is_empty() { "Record" } else { "Record it" })
      if timing is :in_flight { change.happen(operator) }
      tab.set_network(:ok)
      wait(10s)

      saved = flour_mills(operator)
      overloaded = hours_over_limit(operator, if saved == 0 { 3_700 } else { 0 })
      expect saved == if overloaded.all(hour => agreed.has(hour)) { 1 } else { 0 }
      if saved == 1 { return }
      expect question(tab) == "This overloads the line: {hours_text(overloaded)}."
      agreed = overloaded
    }
  })
}
