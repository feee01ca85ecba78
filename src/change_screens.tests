// Reads back what the page shows about a change to a connection.
import test_tabs { BrowserTab, css }
import server/scenarios
import ../share/connection { same_terms_sentence }
import ../share/hours { between, hour_text }
import ./account { joined }
import ./main { play }
import ./readings { bar, column, hours_drawn, style }
import ./village {
  accept, apply, ask_for_change, bazaar, disconnect, mill, offer, offer_change, record_load, school,
  set_up_dry_season, set_up_huller, set_up_village,
}

with scenarios, test_tabs

fn headline(tab: BrowserTab) -> Text { tab.texts(css(".verdict strong")).join("") }

// ## Asking

test "the form starts from the hours that are connected, and charts only what's above them" {
  play(() => {
    (operator, sita) = (set_up_village(), joined("sita"))
    huller = apply(sita, mill, 3_000, between(9, 16))
    offer(operator, huller, between(9, 12))
    accept(sita, huller)
    tab = sita.open_tab("/requests/{huller}")
    tab.click("Ask for a change")
    expect tab.is_visible("You now have 3,000 W at Mill, 9 am–noon.")
    expect tab.value("Power in watts") == "3000" and headline(tab) == "Every hour fits: 9 am–noon."
    tab.click("Send request")
    expect tab.is_visible(same_terms_sentence)

    tab.click("noon–1 pm")
    tab.type("Power in watts", "4001")
    expect headline(tab) == "None of these hours fit."
    tab.type("Power in watts", "4000")
    expect headline(tab) == "Every hour fits: 9 am–1 pm." and tab.count(css(".tile.full")) == 0
    expect bar(tab, 9) == "9 am–10 am: 3,000 W connected, 1,000 W spare. It fits."

    // The chart goes up to 5,000 W.
    expect style(tab, ".bar[data-hour='9'] .fits").contains("20%")
    expect style(tab, ".bar[data-hour='12'] .fits").contains("80%")

    tab.click("Send request")
    expect headline(tab) == "Every hour fits: 9 am–1 pm."
    tab.click("Change")
    expect headline(tab) == "Every hour fits: 9 am–1 pm."
  })
}

test "an overload blocks only the hours in which a change draws more, on every screen" {
  play(() => {
    (operator, sita, huller) = set_up_dry_season()
    (watts, from, verdict, standing) = each(
      (2_500, 9, "Every hour fits: 9 am–1 pm.", "Every hour"),
      (3_500, 10, "3 of 4 hours fit: 10 am–1 pm.", "3 of 4 hours"),
    )
    _ = ask_for_change(sita, huller, mill, watts, between(9, 13))
    tab = operator.open_tab("/desk")
    expect column(tab, 7) == [standing]
    tab.click("Rice huller")
    expect headline(tab) == verdict and hours_drawn(tab, "fits") == between(from, 13)
    expect tab.is_visible("The turbine blocks 9 am–10 am.") == (from == 10)
    expect between(9, 13).filter(hour => tab.is_checked(hour_text(hour))) == between(from, 13)
  })
}

test "a move to another pole is shown as fitting on a full wire that it already uses" {
  play(() => {
    (operator, sita, huller) = set_up_huller()
    _ = record_load(operator, bazaar, 3_000, between(9, 12))
    tab = sita.open_tab("/requests/{huller}/new-terms")
    tab.type("Pole", "School")
    expect headline(tab) == "Every hour fits: 9 am–noon." and tab.count(css(".way .too-much")) == 0
  })
}

test "there's no form for someone else's connection, or for one that has ended" {
  play(() => {
    (operator, sita, huller) = set_up_huller()
    expect operator.open_tab("/requests/{huller}/new-terms")
      .has_text(css(".empty"), "Only its holder")
    disconnect(operator, huller)
    expect sita.open_tab("/requests/{huller}/new-terms").has_text(css(".empty"), "has ended")
  })
}

// ## Answering

fn both_terms(tab: BrowserTab, within: Str) -> List<Text> {
  tab.texts(css("{within} .both-terms dd"))
}

test "the desk, the offer form and the offer give both sets of terms, and the hours that would be lost" {
  play(() => {
    (operator, sita, huller) = set_up_huller()
    id = ask_for_change(sita, huller, school, 2_500, between(11, 17))
    desk = operator.open_tab("/desk")
    expect desk.texts(css(".changed-from")) == ["Change from 3,000 W at Mill, 9 am–noon"]
    expect desk.texts(css("tbody tr > *"))[3..6] == ["School", "2,500 W", "11 am–5 pm"]

    desk.click("Rice huller")
    expect desk.has_text(css("form .lost-hours"), "would lose 9 am–11 am.")
    for hour in [11, 12, 13, 16] { desk.click(hour_text(hour)) }
    terms: List<Text> = ["3,000 W at Mill, 9 am–noon", "2,500 W at School, 2 pm–4 pm"]
    expect both_terms(desk, "form") == terms
    expect desk.has_text(css("form .lost-hours"), "would lose 9 am–noon.")
    desk.click("Send offer")

    phone = sita.open_tab("/")
    expect phone.is_visible("You have an offer to change Rice huller: 2,500 W, 2 pm–4 pm.")
    phone.click("See the offer")
    for tab in [desk, phone] {
      expect both_terms(tab, ".offer") == terms
      expect tab.has_text(css(".lost-hours"), "would lose 9 am–noon.")
    }
  })
}

test "the offer form won't send the present terms, and names no loss if there's none" {
  play(() => {
    (operator, sita, huller) = set_up_huller()
    tab = operator.open_tab(
      "/desk/requests/{ask_for_change(sita, huller, mill, 3_000, between(9, 13))}"
    )
    expect tab.count(css(".lost-hours")) == 0 and not tab.is_disabled("Send offer")
    tab.click("noon–1 pm")
    expect tab.is_visible(same_terms_sentence) and tab.is_disabled("Send offer")
  })
}

test "an accepted change is the one live connection, and leads to the earlier terms and back" {
  play(() => {
    (operator, sita, huller) = set_up_huller()
    id = offer_change(operator, sita, huller, mill, 4_000, between(9, 13))
    tab = sita.open_tab("/requests")
    expect tab.texts(css("li .badge")) == ["Change", "Offer open", "Connected"]
    tab.visit("/requests/{huller}")
    expect not tab.is_visible("Ask for a change")
    tab.click("See the change")
    tab.click("Accept offer")
    expect tab.is_visible("Ask for a change") and tab.is_visible("Earlier terms")
    expect tab.texts(css(".history p"))
      == ["sita asked for a change", "Admin offered 9 am–1 pm", "sita accepted"]

    tab.click("3,000 W at Mill, 9 am–noon")
    expect tab.texts(css(".history p")) == [
      "sita applied",
      "Admin offered 9 am–noon",
      "sita accepted",
      "sita accepted a change to these terms",
    ]
    expect not tab.is_visible("Apply again")
    tab.click("See the terms that replaced them")
    expect tab.address() == "/requests/{id}"
    tab.visit("/requests")
    expect tab.texts(css("li .badge")) == ["Connected", "Replaced"]

    desk = operator.open_tab("/desk?tray=connected")
    expect column(desk, 5) == ["4,000 W"]
    expect desk.count(css(".changed-from")) == 0
    desk.click("Rice huller")
    desk.click("3,000 W at Mill, 9 am–noon")
    expect desk.address() == "/desk/requests/{huller}"
  })
}

test "after a change is declined, asking again is for a change and not for a second connection" {
  play(() => {
    (operator, sita, huller) = set_up_huller()
    tab = sita.open_tab("/requests/{offer_change(operator, sita, huller, mill, 4_000, [9])}")
    tab.click("Decline")
    expect tab.has_text(css("dialog.confirm"), "Your connection will go on as it is")
    tab.click("Decline it")
    expect tab.is_visible("The connection was left as it was.")
    tab.click("Ask again")
    expect tab.is_visible("You now have 3,000 W at Mill, 9 am–noon.")
    expect not tab.is_visible("See the change")
    _ = ask_for_change(sita, huller, mill, 100, [9])
    tab.reload()
    expect tab.has_text(css(".alert.warning"), "only one change waiting or offered")
  })
}

test "an operator is told that disconnecting closes a change, and its holder sees why" {
  play(() => {
    (operator, sita, huller) = set_up_huller()
    id = offer_change(operator, sita, huller, mill, 4_000, [9])
    desk = operator.open_tab("/desk/requests/{huller}")
    desk.click("Disconnect…")
    expect desk.is_visible("End this connection, and close its change?")
    desk.type("Reason", "Unpaid bills")
    desk.click("Disconnect")

    tab = sita.open_tab("/requests/{id}")
    expect tab.is_visible("This change was closed, since its connection has ended.")
    expect tab.texts(css(".history q")) == ["Unpaid bills"] and tab.is_visible("Closed by Admin")
    expect tab.is_visible("Apply again")
  })
}
