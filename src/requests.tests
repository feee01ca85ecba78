// Reads back what the page shows about requests.
import calls { Edit }
import test_tabs { css }
import server/scenarios
import ../share/hours { between }
import ./account { joined }
import ./main { play }
import ./people { invited }
import ./readings { bar, column, hours_drawn, style }
import ./village {
  add_pole, apply, cancel, connect, disconnect, mill, offer, record_load, ridge, school, set_output,
  set_up_evening, set_up_village, withdraw,
}

with scenarios, test_tabs

// Bazaar's wire has 4,500 W to spare at 6 pm and 4,000 W at 7 pm. School's has 1,500 W at 6 pm.
test "a waiting request shows the hours that fit, and what's in the way of the rest" {
  play(() => {
    sita = set_up_evening().1
    tab = sita.open_tab("/requests/{apply(sita, school, 2_000, [17, 18, 19])}")
    expect tab.texts(css(".verdict p")) == [
      "2 of 3 hours fit: 5 pm–6 pm, 7 pm–8 pm.",
      "The wire to School blocks 6 pm–7 pm.",
      "There's also room: 8 pm–5 pm.",
    ]
    expect tab.texts(css(".way .muted"))
      == ["5,000 W spare at worst", "4,000 W spare at worst", "1,500 W spare at worst"]
    expect tab.count(css(".way .fits")) == 8 and tab.count(css(".way .too-much")) == 1
    expect bar(tab, 18) == "6 pm–7 pm: 1,500 W connected, 1,500 W spare. It doesn't fit."

    // The chart goes up to 4,000 W.
    expect style(tab, ".bar[data-hour='18'] .too-much").contains("50%")

    tab.click("Chart the turbine")
    expect bar(tab, 19) == "7 pm–8 pm: 3,000 W connected, 2,000 W held, 5,000 W spare. It fits."
    expect tab.count(css(".bar .fits")) == 2
      and tab.count(css(".bar[data-hour='18'] .elsewhere")) == 1
  })
}

test "a verdict names each stretch that blocks an hour, and a chart sets the others' hours apart" {
  play(() => {
    (operator, sita) = (set_up_village(), joined("sita"))
    _ = record_load(operator, mill, 2_500, between(9, 13))
    _ = record_load(operator, school, 2_800, between(18, 20))
    tab = sita.open_tab("/requests/{apply(sita, mill, 3_500, between(8, 20))}")
    expect tab.texts(css(".verdict p"))[1..3]
      == ["The wire to Bazaar blocks 6 pm–8 pm.", "The wire to Mill blocks 9 am–1 pm."]
    expect tab.is_visible("Load on the wire to Mill") and tab.is_visible("Blocked elsewhere")
    expect hours_drawn(tab, "too-much") == between(9, 13)
    expect hours_drawn(tab, "elsewhere") == between(18, 20)
    expect bar(tab, 18) == "6 pm–7 pm: 0 W connected, 4,000 W spare. It's blocked elsewhere."

    // Now several stretches block the same hours.
    set_output(operator, 5_999)
    tab.reload()
    expect tab.texts(css(".verdict p"))[1..4] == [
      "The turbine blocks 9 am–1 pm, 6 pm–8 pm.",
      "The wire to Bazaar blocks 6 pm–8 pm.",
      "The wire to Mill blocks 9 am–1 pm.",
    ]
    tab.click("Chart the turbine")
    expect hours_drawn(tab, "too-much") == between(9, 13) + between(18, 20)
    expect not tab.is_visible("Blocked elsewhere")
  })
}

test "a request fits if it takes the last watt, and not if it takes one more" {
  play(() => {
    sita = set_up_evening().1
    (watts, verdict) =
      each((2_000, "Every hour fits: 7 pm–8 pm."), (2_001, "None of these hours fit."))
    tab = sita.open_tab("/requests/{apply(sita, mill, watts, [19])}")
    expect tab.texts(css(".verdict strong")) == [verdict]
    expect tab.count(css(".way .too-much")) == watts - 2_000
  })
}

test "a long way shows its tightest stretches first" {
  play(() => {
    (operator, sita) = (set_up_village(), joined("sita"))
    var end = ridge
    for i in 1..=6 { end = add_pole(operator, "Far {i}", end, 1_000 - i) }
    tab = sita.open_tab("/requests/{apply(sita, end, 100, [6])}")
    expect tab.texts(css(".way strong")) == List.filled_by(6, i => "Wire to Far {i + 1}")
    tab.click("Show all 8 stretches")
    expect tab.texts(css(".way strong"))[..2] == ["Turbine", "Wire to Ridge"]
  })
}

test "a villager's list has only their own requests, with an open offer first" {
  play(() => {
    (operator, sita) = (set_up_village(), joined("sita"))
    expect sita.open_tab("/requests").is_visible("You haven't applied for power yet.")
    offer(operator, apply(sita, mill, 900, [9, 10, 11]), [9, 10])
    _ = connect(operator, sita, ridge, 100, [18])
    _ = apply(sita, school, 300, [6])
    others = apply(joined("hari"), mill, 50, [7])

    tab = sita.open_tab("/requests")
    expect tab.texts(css("li .badge")) == ["Offer open", "Waiting", "Connected"]
    expect tab.texts(css(".words > span"))
      == ["900 W, 9 am–11 am", "300 W, 6 am–7 am", "100 W, 6 pm–7 pm"]
    tab.visit("/requests/{others}")
    expect tab.is_visible("There's no such request.")
  })
}

test "a history has each step under whoever took it" {
  play(() => {
    (first, (second, _), sita) = (set_up_village(), invited("ram", :operator), joined("sita"))
    id = connect(first, sita, mill, 500, [9])
    disconnect(second, id, reason: "Unpaid")
    expect sita.open_tab("/requests/{id}").texts(css(".history p"))
      == ["sita applied", "Admin offered 9 am–10 am", "sita accepted", "Disconnected by ram"]
  })
}

// ## The desk

test "the desk lists each request in its tray, the oldest first, with how much of it fits" {
  play(() => {
    (operator, sita) = set_up_evening()
    hari = joined("hari")
    _ = apply(hari, school, 2_000, [17, 18, 19])
    _ = apply(hari, ridge, 5_001, [3])
    cancel(sita, apply(sita, mill, 10, [1]))

    tab = operator.open_tab("/desk")
    expect tab.texts(css("[role=tab]"))
      == ["Waiting (3)", "Offered (1)", "Connected (2)", "Closed (1)"]
    expect column(tab, 2) == ["sita", "hari", "hari"]
      and column(tab, 4) == ["Mill", "School", "Ridge"]
    expect column(tab, 5) == ["700 W", "2,000 W", "5,001 W"]
    expect column(tab, 7) == ["Every hour", "2 of 3 hours", "No hours"]
    tab.click("Closed (1)")
    expect column(tab, 7) == ["Canceled"]
    tab.click("Offered (1)")
    expect column(tab, 6) == ["7 pm–8 pm"] and column(tab, 7) == ["Mar 2, 2027"]
    tab.click("Rice huller")
    expect tab.is_visible("Waiting for the applicant's answer")
  })
}

test "an operator can tell that a request isn't from the neighbor whose name it has" {
  play(() => {
    (operator, _, hari) = (set_up_village(), joined("sita"), joined("hari"))
    _ = hari.send(Server.account.rename(Edit.of("hari", "sita")))
    tab = operator.open_tab("/desk/requests/{apply(hari, mill, 100, [6])}")
    expect tab.has_text(css("main"), "hari@example.com")
  })
}

type Alias = sita | hari | ram

// Names are chosen freely and needn't differ, so only an address says who someone is.
test "whatever names people take, an operator sees whose account took each step" (
  aliases: [Alias; 3],
  is_own_request: Bool,
) {
  play(() => {
    (admin, (ram, _), hari) = (set_up_village(), invited("ram", :operator), joined("hari"))
    (applicant, address) = if is_own_request {
      (copy ram, "ram@example.com")
    } else {
      (copy hari, "hari@example.com")
    }

    id = apply(applicant, mill, 100, [6])
    offer(ram, id, [6])
    withdraw(admin, id, reason: "Who is this?")
    for i, client in [copy admin, copy ram, copy hari] {
      name = client.send(Server.account.my_name())
      _ = client.send(Server.account.rename(Edit.of(name, aliases[i].name)))
    }

    tab = admin.open_tab("/desk")
    expect tab.texts(css("tbody .account-address")) == [address]
    tab.click("Rice huller")
    expect tab.texts(css(".facts .account-address")) == [address]
    expect tab.texts(css(".history .account-address"))
      == [address, "ram@example.com", "admin@example.com"]
    expect not hari.open_tab("/requests/{id}").screen().contains("@")
  })
}

test "a villager has no desk" {
  play(() => {
    tab = set_up_evening().1.open_tab("/desk")
    expect not tab.is_visible("Connection desk") and not tab.has_text(css("body"), "Old houses")
    tab.visit("/desk/record")
    expect tab.is_visible("Only an operator can record a connection.")
    expect tab.texts(css("nav a")) == ["Overview", "My requests", "Line"]
  })
}
