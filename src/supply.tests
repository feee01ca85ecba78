// Reads back the figures and the chart on the overview.
import test_tabs { BrowserTab, css, open_tab }
import server/scenarios { anonymous, becomes_true, wait }
import ../share/stretches { turbine }
import ./account { join_by_form, joined, signed_in }
import ./main { play }
import ./readings { bar, style }
import ./village {
  apply, bazaar, mill, offer, record_load, rewire, ridge, school, set_output, set_up_evening,
  set_up_village,
}

with scenarios, test_tabs

test "a new server's overview is empty, and a visitor can't see it" {
  play(() => {
    expect anonymous().send(Server.supply.stretches()) fails e and e.kind is :signed_out
    tab = open_tab("/")
    join_by_form(tab, "sita")
    expect tab.texts(css(".stats dd"))[..3] == ["0 W", "0 W", "0 W"]
    expect tab.has_text(css(".empty"), "The chart appears once")
  })
}

test "the overview counts connections and open offers, until those expire" {
  set_time_limit(2m)
  play(() => {
    tab = set_up_evening().1.open_tab("/")
    expect tab.texts(css(".stats dd"))[..6]
      == ["10,000 W", "5,000 W", "7 pm–8 pm", "5,000 W", "Wires may allow less", "2,000 W"]
    expect bar(tab, 18) == "6 pm–7 pm: 4,500 W connected, 5,500 W spare"
    expect bar(tab, 19) == "7 pm–8 pm: 3,000 W connected, 2,000 W held, 5,000 W spare"
    expect bar(tab, 20) == "8 pm–9 pm: 0 W connected, 10,000 W spare"

    // The chart goes up to 12,000 W.
    expect style(tab, ".bar[data-hour='19'] .connected").contains("25%")
    expect style(tab, ".bar[data-hour='19'] .offered").contains("16.66%")
    expect style(tab, ".limit").contains("83.33%")
    expect tab.texts(css(".tick"))[3] == "6,000"
      and style(tab, ".tick:nth-of-type(4)").contains("50%")

    tab.hide()
    wait(25h)
    tab.show()
    expect becomes_true(15s, () => bar(tab, 19) == "7 pm–8 pm: 3,000 W connected, 7,000 W spare")
  })
}

test "when the river falls, an open screen shows which hours are overloaded" {
  play(() => {
    operator = set_up_village()
    _ = record_load(operator, ridge, 3_000, [18, 19])
    tab = joined("sita").open_tab("/")
    set_output(operator, 2_600)
    expect becomes_true(15s, () => tab.has_text(css(".alert"), "the turbine can carry: 6 pm–8 pm."))
    expect bar(tab, 18) == "6 pm–7 pm: 3,000 W connected, 400 W over"
    expect tab.count(css(".bar .overloaded")) == 2 and tab.is_visible("400 W over")
  })
}

test "the map starts at the busiest hour, and shows each wire's load in the hour that's chosen" {
  play(() => {
    (operator, sita) = set_up_evening()
    rewire(operator, ridge, turbine, 3_750)
    rewire(operator, school, bazaar, 1_499)
    tab = sita.open_tab("/")
    expect tab.texts(css(".map .name")) == ["Turbine", "Bazaar", "Mill", "School", "Ridge"]
    expect tab.texts(css(".map .usage")) == [
      "5,000 of 10,000 W", "2,000 of 6,000 W", "2,000 of 4,000 W", "0 of 1,499 W",
      "3,000 of 3,750 W",
    ]
    expect tab.texts(css(".tight .name")) == ["Ridge"] and tab.count(css(".wire.over")) == 0

    tab.type("Hour", "18")
    expect tab.texts(css(".map .usage"))[..3]
      == ["4,500 of 10,000 W", "1,500 of 6,000 W", "0 of 4,000 W"]
    expect tab.texts(css(".over .name")) == ["School"]

    // School branches off at Bazaar, in the second column, and Ridge at the turbine, in the first.
    expect tab.attribute(css(".wire.over"), "d") == "M225 38H290q10 0 10 10V104q0 10 10 10H375"
    expect tab.attribute(css(".wire.tight"), "d") == "M75 38H140q10 0 10 10V180q0 10 10 10H225"
  })
}

test "a pole on the map is drawn, and leads to its own chart" {
  play(() => {
    tab = set_up_evening().1.open_tab("/")
    expect tab.bounding_boxes(css(".stop > a > circle")).map(box => box.width > 0.0)
      == List.filled(5, true)
    tab.click(css(".map .name", text: "Ridge"))
    expect tab.address() == "/line?pole={ridge}" and tab.is_visible("Turbine → Ridge")
  })
}

test "the overview leads an operator through setting up" {
  play(() => {
    operator = signed_in("admin")
    tab = operator.open_tab("/")
    expect tab.count(css(".card li a")) == 3
    _ = set_up_village()
    expect becomes_true(15s, () => tab.count(css(".card li a")) == 1)
    _ = record_load(operator, mill, 100, [6])
    expect becomes_true(15s, () => not tab.is_visible("Set up the desk"))
  })
}

test "the overview tells each person what's waiting for them, and nobody else" {
  play(() => {
    (operator, sita) = set_up_evening()
    expect operator.open_tab("/").texts(css(".prompt p")) == ["1 request is waiting for an answer."]
    expect joined("hari").open_tab("/").count(css(".prompt")) == 0
    tab = sita.open_tab("/")
    expect tab.texts(css(".prompt strong"))
      == ["You have an offer for Rice huller: 2,000 W, 7 pm–8 pm."]
    tab.click("See the offer")
    expect tab.is_visible("Accept offer")
  })
}

test "what's held for offers is the most in any one hour" {
  play(() => {
    (operator, sita) = set_up_evening()
    offer(operator, apply(sita, ridge, 300, [19, 20]), [19, 20])
    expect sita.open_tab("/").texts(css(".stats dd"))[5] == "2,300 W"
  })
}

// Presses Tab until the focus is in the chart.
fn tab_to_chart(tab: BrowserTab) {
  for _ in 0..30 {
    if tab.count(css(".bar:focus")) == 0 { tab.press("tab") }
  }

  expect tab.count(css(".bar:focus")) == 1
}

fn tooltip(tab: BrowserTab) -> List<Text> {
  wait(1s)
  tab.texts(css("[role=tooltip]"))
}

test "an hour's figures can be read with the keyboard" {
  play(() => {
    tab = set_up_evening().1.open_tab("/")
    tab_to_chart(tab)
    for _ in 0..19 { tab.press("right") }
    expect tooltip(tab) == ["7 pm–8 pm: 3,000 W connected, 2,000 W held, 5,000 W spare"]
  })
}

test "on every chart, the keys reach all that the pointer can, and Tab leaves it" {
  set_time_limit(2m)
  play(() => {
    sita = set_up_evening().1
    tab = sita.open_tab(
      each("/", "/line?pole={mill}", "/requests/{apply(sita, school, 2_000, [18])}")
    )
    tab_to_chart(tab)
    for hour in 0..24 {
      expect tooltip(tab) == [tab.attribute(css(".bar[data-hour='{hour}']"), "data-tip") else ""]
      tab.press("right")
    }

    tab.press("left")
    expect tab.is_focused(css(".bar[data-hour='22']"))
    tab.press("home")
    expect tab.is_focused(css(".bar[data-hour='0']"))
    tab.press("tab")
    expect tab.count(css(".bar:focus")) == 0
  })
}
