// What the offer form keeps on the operator's device.
import calls { Edit }
import test_tabs { BrowserTab, css }
import server/scenarios { becomes_true }
import ../share/hours { hour_text }
import ./account { joined }
import ./applying
import ./main { play }
import ./village { application, apply, look_up, mill, record_load, set_up_village, withdraw }

with scenarios, test_tabs

const asked = [16, 17, 18, 19]
const untouched = "2,000 W, 4 pm–8 pm | 7 | "
const restricted = "2,000 W, 4 pm–6 pm | 3 | Stop by six"

fn form_of(tab: BrowserTab) -> Text {
  terms = tab.texts(css("output")).join("")
  "{terms} | {tab.value("Open for")} | {tab.value("Message (optional)")}"
}

fn restrict(tab: BrowserTab) {
  tab.click("6 pm–7 pm")
  tab.click("7 pm–8 pm")
  tab.type("Open for", "3 days")
  tab.type("Message (optional)", "Stop by six")
}

test "a half-made offer survives a reload, for that request alone, until it's sent" {
  play(() => {
    (operator, sita) = (set_up_village(), joined("sita"))
    (id, other) = (apply(sita, mill, 2_000, asked), apply(sita, mill, 2_000, asked))
    tab = operator.open_tab("/desk/requests/{id}")
    restrict(tab)
    tab.reload()
    expect form_of(tab) == restricted
    tab.visit("/desk/requests/{other}")
    expect form_of(tab) == untouched

    tab.visit("/desk/requests/{id}")
    tab.click("Send offer")
    expect tab.texts(css(".offer .terms, .offer q")) == ["2,000 W, 4 pm–6 pm", "Stop by six"]
    expect tab.has_text(css(".deadline"), "Mar 4, 2027")
    tab.click("Withdraw offer…")
    tab.type("Reason", "The river is low")
    tab.click("Withdraw offer")
    expect form_of(tab) == untouched
    tab.reload()
    expect form_of(tab) == untouched
  })
}

type AskedHour = Int where 16 <= it <= 19
type Entry = tick(AskedHour) | days(is_long: Bool) | message(is_empty: Bool)
type Interruption = reload | back | link | other_address | new_tab

test "whatever has been entered, and however the operator leaves, the form is the same on return" (
  steps: [(Entry, Interruption); 4],
) {
  set_time_limit(2m)
  play(() => {
    operator = set_up_village()
    id = apply(operator, mill, 2_000, asked)
    var tab = operator.open_tab("/desk/requests/{id}")
    for i, (entry, interruption) in steps {
      match entry {
        :tick(hour) => tab.click(hour_text(hour))
        :days(is_long) => tab.type("Open for", if is_long { "30 days" } else { "1 day" })
        :message(is_empty) => tab.type("Message (optional)", if is_empty { "" } else { "Note {i}" })
      }

      entered = form_of(tab)
      match interruption {
        :reload => tab.reload()
        :back => {
          tab.click("My requests")
          tab.back()
        }
        :link => {
          tab.click("My requests")
          tab.click("Rice huller")
        }
        :other_address => tab.visit("/requests/{id}")
        :new_tab => {
          tab.close()
          tab = operator.open_tab("/desk/requests/{id}")
        }
      }

      expect form_of(tab) == entered
    }
  })
}

test "a kept hour that no longer fits, or is no longer asked for, has to be unticked" {
  play(() => {
    (operator, sita) = (set_up_village(), joined("sita"))
    id = apply(sita, mill, 2_000, asked)
    tab = operator.open_tab("/desk/requests/{id}")
    restrict(tab)
    (warning, refusal) = if each(true, false) {
      _ = record_load(operator, mill, 2_001, [16])
      ("No longer fits: 4 pm–5 pm.", "That would overload the wire to Mill.")
    } else {
      fewer = Edit.of(application(mill, 2_000, asked), application(mill, 2_000, asked[1..]))
      _ = sita.send(Server.applying.change(id, fewer))
      ("No longer asked for: 4 pm–5 pm.", "Offer only hours that were asked for.")
    }

    tab.reload()
    expect form_of(tab) == restricted and tab.is_checked("4 pm–5 pm")
    expect tab.texts(css(".stale-hours")) == ["{warning} Untick that to offer the rest."]
    tab.click("Send offer")
    expect tab.has_text(css("form"), refusal) and look_up(sita, id).status is :waiting

    tab.reload()
    tab.click("4 pm–5 pm")
    expect tab.is_disabled("4 pm–5 pm") and tab.count(css(".stale-hours")) == 0
    tab.click("Send offer")
    expect look_up(sita, id).status.held_hours() == [17]
  })
}

test "a half-made offer leaves the device when it's sent or turned down, or at a sign-out" {
  play(() => {
    (operator, sita) = (set_up_village(), joined("sita"))
    id = apply(sita, mill, 2_000, asked)
    tab = operator.open_tab("/desk/requests/{id}")
    restrict(tab)
    expect is_on_device(tab)
    match each("Send offer", "Turn down…", "Sign out") {
      "Turn down…" => {
        tab.click("Turn down…")
        tab.type("Reason", "The river is low")
        tab.click("Turn down")
      }
      button => tab.click(button)
    }

    expect not is_on_device(tab)
  })
}

fn is_on_device(tab: BrowserTab) -> Bool {
  test_tabs.TabStorageArea.all.any(area => {
    tab.stored_keys(area).any(key => (tab.stored(area, key) else "").contains("Stop by six"))
  })
}

test "if the tab is closed with no answer to Send, the offer is kept unless it was made" {
  play(() => {
    (operator, sita) = (set_up_village(), joined("sita"))
    id = apply(sita, mill, 2_000, asked)
    tab = operator.open_tab("/desk/requests/{id}")
    restrict(tab)
    is_made = each(false, true)
    tab.set_network(if is_made { :lost_reply(99) } else { :lost_request(99) })
    tab.click("Send offer")
    tab.close()
    again = operator.open_tab("/desk/requests/{id}")
    if is_made { withdraw(operator, id) }
    expect becomes_true(15s, () => again.is_visible("Send offer"))
    expect form_of(again) == if is_made { untouched } else { restricted }
  })
}
