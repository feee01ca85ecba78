// Reads back what the page shows about reopening an expired offer.
import test_tabs { css }
import server/scenarios { TestClient, becomes_true, move_clock }
import ../share/hours { between, hour_text, unbroken }
import ../share/status { disabled_sentence }
import ./account { joined }
import ./main { play }
import ./people { id_of }
import ./village {
  accept, apply, ask_for_change, assign, bazaar, cancel, connect, decline, disconnect,
  let_days_pass, mill, offer, record_load, remove_pole, reopen, ridge, set_disabled,
  set_up_expired_change, set_up_offer, set_up_village, stretch, turn_down, withdraw,
}
import ./requests

with scenarios, test_tabs

test "an operator sees the terms and reopens the offer, and the applicant accepts it" {
  play(() => {
    (operator, sita, id) = set_up_offer()
    let_days_pass(9)
    (desk, phone) = (operator.open_tab("/desk/requests/{id}"), sita.open_tab("/requests/{id}"))
    expect phone.is_visible("You can ask an operator to reopen it, or apply again.")
    expect phone.is_visible("Apply again") and not phone.is_visible("Reopen offer")
    expect not joined("hari").open_tab("/requests/{id}").is_visible("Reopen offer")

    expect desk.texts(css(".reopening .terms")) == ["3,000 W at Mill, 9 am–noon"]
    expect desk.count(css(".reopening input, .reopening select")) == 2
    expect not desk.has_text(css("main"), "ask an operator")
    desk.type("Open for", "2 days")
    desk.type("Message (optional)", "Welcome home")
    desk.click("Reopen offer")
    expect desk.is_visible("Withdraw offer…") and not desk.is_visible("Reopen offer")
    desk.visit("/desk?tray=offered")
    expect desk.is_visible("Offered (1)") and desk.is_visible("Closed (0)")
    for cell in ["3,000 W", "9 am–noon", "Mar 12, 2027"] { expect desk.texts(css("td")).has(cell) }

    expect becomes_true(15s, () => phone.is_visible("You have an offer"))
    expect phone.texts(css(".offer .terms")) == ["3,000 W, 9 am–noon"]
    expect phone.has_text(css(".deadline"), "Mar 12, 2027, 2:45 PM, Nepal time")
    expect phone.texts(css(".offer q")) == ["Welcome home"]
    phone.click("Accept offer")
    expect phone.texts(css(".connection .terms")) == ["3,000 W, 9 am–noon"]
    expect phone.texts(css(".history q")) == ["Welcome home"]
    expect phone.texts(css(".history p")) == [
      "sita applied",
      "Admin offered 9 am–noon",
      "The offer expired",
      "Admin reopened the offer",
      "sita accepted",
    ]
  })
}

test "each choice of days reopens an offer for just that many" {
  days = each(1..=30)
  play(() => {
    (operator, _, id) = set_up_offer()
    let_days_pass(1)
    tab = operator.open_tab("/requests/{id}")
    expect tab.count(css("option")) == 30
    tab.type("Open for", days.with_noun("day", "days"))
    tab.click("Reopen offer")
    made = operator.send(Server.requests.one(id)).history[3]
    expect made.status is :offered(open) and open.expires.ms() - made.at.ms() == days * 86_400_000
  })
}

test "no other request has the button, or says that it can be reopened" {
  play(() => {
    (operator, sita, id) = set_up_offer()
    match each("open", "declined", "canceled", "turned down", "disconnected") {
      "declined" => decline(sita, id)
      "canceled" => {
        withdraw(operator, id)
        cancel(sita, id)
      }
      "turned down" => {
        withdraw(operator, id)
        turn_down(operator, id)
      }
      "disconnected" => {
        accept(sita, id)
        disconnect(operator, id)
      }
      else => {}
    }

    for client in [operator, sita] {
      tab = client.open_tab("/requests/{id}")
      expect tab.is_visible("Rice huller") and not tab.screen().lower_ascii().contains("reopen")
    }
  })
}

test "a change's screen gives both sets of terms, before and after it's reopened" {
  play(() => {
    (operator, sita, _, id) = set_up_expired_change()
    expect sita.open_tab("/requests/{id}")
      .is_visible("You can ask an operator to reopen it, or ask for the change again.")
    tab = operator.open_tab("/desk/requests/{id}")
    both: List<Text> = ["3,000 W at Mill, 9 am–noon", "4,000 W at Mill, 9 am–1 pm"]
    expect tab.texts(css(".reopening .both-terms dd")) == both
    tab.click("Reopen offer")
    expect tab.texts(css(".offer .both-terms dd")) == both
  })
}

test "an open screen says what has come in the way of reopening" {
  play(() => {
    (operator, sita, huller, id) = set_up_expired_change()
    tab = operator.open_tab("/desk/requests/{id}")
    expect not tab.is_disabled("Reopen offer")
    obstacle = match each("load", "account", "change", "connection") {
      "load" => {
        _ = record_load(operator, mill, 1, [10])
        "It has 999 W to spare at {unbroken("10 am–11 am")}, and this needs 1,000 W more."
      }
      "account" => {
        set_disabled(operator, "sita", true)
        disabled_sentence
      }
      "change" => {
        _ = ask_for_change(sita, huller, mill, 100, [9])
        "has another change"
      }
      else => {
        disconnect(operator, huller)
        "has since ended"
      }
    }

    expect becomes_true(15s, () => tab.is_disabled("Reopen offer"))
    expect tab.has_text(css(".obstacle"), obstacle) and not tab.is_visible("Connected now")
  })
}

test "an offer whose pole has been removed says so" {
  play(() => {
    (operator, _, id) = set_up_offer()
    let_days_pass(1)
    remove_pole(operator, mill)
    tab = operator.open_tab("/desk/requests/{id}")
    expect tab.is_visible("That pole is no longer on the line.") and tab.is_disabled("Reopen offer")
  })
}

test "of several obstacles, a disabled account is named first, then a missing pole, then the load" {
  play(() => {
    (operator, sita) = (set_up_village(), joined("sita"))
    id = apply(sita, mill, 2_000, between(9, 12))
    offer(operator, id, between(9, 12), days: 1)
    let_days_pass(1)
    _ = record_load(operator, bazaar, 5_000, [9])
    expect_obstacle(
      operator,
      id,
      "That would overload the wire to Bazaar. It has 1,000 W to spare at {unbroken("9 am–10 am")}, and this needs 2,000 W.",
    )
    remove_pole(operator, mill)
    expect_obstacle(operator, id, "That pole is no longer on the line.")
    set_disabled(operator, "sita", true)
    expect_obstacle(
      operator,
      id,
      "The applicant's account is disabled, so nobody could accept an offer.",
    )
  })
}

// The screen and the refusal have to use the same words.
fn expect_obstacle(operator: TestClient, id: Str, words: Str) {
  expect operator.open_tab("/desk/requests/{id}").has_text(css(".obstacle"), words)
  expect reopen(operator, id) fails e and e.message == words
}

test "an offer is reopened once if the reply is lost, and its message isn't kept for next time" {
  play(() => {
    (operator, _, id) = set_up_offer()
    let_days_pass(1)
    tab = operator.open_tab("/desk/requests/{id}")
    tab.type("Open for", "1 day")
    tab.type("Message (optional)", "Welcome home")
    tab.set_network(:lost_reply(1))
    tab.click("Reopen offer")
    expect becomes_true(30s, () => tab.is_visible("Withdraw offer…"))
    expect operator.send(Server.requests.one(id)).history.size == 4

    let_days_pass(1)
    expect becomes_true(30s, () => tab.is_visible("Reopen offer"))
    expect tab.value("Message (optional)") == ""
  })
}

// ## The applicant's later requests

test "an expired offer's screen shows that its applicant has since been connected" {
  play(() => {
    (operator, sita) = (set_up_village(), joined("sita"))
    _ = connect(operator, sita, ridge, 100, [18])
    id = apply(sita, mill, 2_000, between(9, 12))
    offer(operator, id, between(9, 12), days: 1)
    let_days_pass(1)
    cancel(sita, apply(sita, ridge, 200, [19]))
    _ = connect(operator, joined("hari"), ridge, 300, [20])
    tab = operator.open_tab("/desk/requests/{id}")
    expect tab.is_visible("Reopen offer") and not tab.screen().contains("on top of")

    again = connect(operator, sita, mill, 2_000, between(9, 12))
    expect becomes_true(15s, () => tab.screen().contains("Reopening counts on top of it."))
    expect tab.texts(css(".later li a")) == ["Rice huller"]
    expect tab.texts(css(".later li small")) == ["2,000 W at Mill, 9 am–noon"]
    expect tab.texts(css(".later li .badge")) == ["Connected"]
    tab.click(css(".later li a"))
    expect tab.address() == "/desk/requests/{again}"

    tab.back()
    tab.click("Reopen offer")
    expect stretch(operator, mill).load[9..12] == [4_000, 4_000, 4_000]
  })
}

test "a change that was asked for since is listed, though its connection is older" {
  play(() => {
    (operator, sita) = (set_up_village(), joined("sita"))
    lights = connect(operator, sita, ridge, 100, between(18, 22))
    huller = apply(sita, mill, 2_000, between(9, 12))
    offer(operator, huller, between(9, 12), days: 1)
    let_days_pass(1)
    tab = operator.open_tab("/desk/requests/{huller}")
    expect tab.is_visible("Reopen offer") and tab.count(css(".later")) == 0

    change = ask_for_change(sita, lights, ridge, 150, between(18, 20))
    expect becomes_true(15s, () => tab.count(css(".later")) == 1)
    expect tab.texts(css(".later li small")) == ["150 W at Ridge, 6 pm–8 pm"]
    expect tab.texts(css(".later li .badge")) == ["Waiting"]
    expect tab.attribute(css(".later li a"), "href") == "/desk/requests/{change}"
  })
}

// What becomes of another request, and the badge that it's then listed with, if it's listed.
table Fate     | badge: Str {
  waiting      | "Waiting"
  offered      | "Offer open"
  connected    | "Connected"
  recorded     | "Connected"
  changed      | "Connected"
  canceled     | ""
  declined     | ""
  disconnected | ""
}

data Other { fate: Fate, is_neighbors: Bool }

// Returns the id of 100 W at Ridge in this hour. If it was offered, another hour was asked for too.
fn Fate.bring_about(
  self,
  operator: TestClient,
  villager: TestClient,
  name: Str,
  hour: Int,
) -> Text {
  if self is :recorded {
    id = record_load(operator, ridge, 100, [hour])
    assign(operator, id, id_of(operator, name))
    return id
  }

  id = match self {
    :waiting => apply(villager, ridge, 100, [hour])
    :changed =>
      ask_for_change(villager, connect(operator, villager, mill, 1, [0]), ridge, 100, [hour, 23])
    else => apply(villager, ridge, 100, [hour, 23])
  }

  if self is :canceled { cancel(villager, id) }
  if self is :waiting | :canceled { return id }
  offer(operator, id, [hour], days: 30)
  if self is :declined { decline(villager, id) }
  if self is :connected | :changed | :disconnected { accept(villager, id) }
  if self is :disconnected { disconnect(operator, id) }
  id
}

// Two others come before the request, one while its offer is open, and two once that has expired.
test "whatever else was asked for, the screen lists just the applicant's later unclosed ones" (
  others: [Other; 5],
  is_clock_set_back: Bool,
) {
  set_time_limit(2m)
  play(() => {
    (operator, sita, hari) = (set_up_village(), joined("sita"), joined("hari"))
    var id = "", expected = List<(Text, Text, Text)>()
    for i, other in others {
      if i == 2 {
        id = apply(sita, mill, 2_000, [9])
        offer(operator, id, [9], days: 1)
        if is_clock_set_back { move_clock(-1h) }
      }

      if i == 3 { let_days_pass(2) }
      (villager, name) = if other.is_neighbors { (copy hari, "hari") } else { (copy sita, "sita") }
      other_id = other.fate.bring_about(operator, villager, name, i)
      if i >= 2 and not other.is_neighbors and other.fate.badge != "" {
        expected.push((other_id, "100 W at Ridge, {hour_text(i)}", other.fate.badge))
      }
    }

    tab = operator.open_tab("/desk/requests/{id}")
    expect tab.screen().contains("Reopening counts on top of") == not expected.is_empty()
    expect tab.texts(css(".later li small")) == expected.map(it => it.1)
    expect tab.texts(css(".later li .badge")) == expected.map(it => it.2)
    for i, (other_id, _, _) in expected {
      expect tab.attribute(css(".later li:nth-child({i + 1}) a"), "href")
        == "/desk/requests/{other_id}"
    }

    expect not tab.is_disabled("Reopen offer")
  })
}
