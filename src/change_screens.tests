// Reads back what the page shows about a change to a connection.
import test_tabs { BrowserTab, css }
import server/scenarios
import ../share/connection { same_terms_sentence }
import ../share/hours { between, hour_text }
import ./account { joined }
import ./changes { set_up_dry_season }
import ./main { play }
import ./supply { bar, hours_drawn, style }
import ./village {
  accept, apply, ask_for_change, bazaar, disconnect, mill, offer, record_load, school,
  set_up_huller, set_up_village,
}

with scenarios, test_tabs

fn headline(tab: BrowserTab) -> Text { tab.texts(css(".verdict strong")).join("") }

// ## Asking

test "the form starts from the hours that are connected, and charts only what's above them" {
  play(() => {
    (operator, sita) = (set_up_village(), joined("sita"))
    huller = apply(sita, mill, 3_000, between(9, 16))
    offer(operator, huller, between(9, 12))
    accept(sita, huller)
    tab = sita.open_tab("/requests/{huller}")
    tab.click("Ask for a change")
    expect tab.is_visible("You now have 3,000 W at Mill, 9 am–noon.")
    expect tab.value("Power in watts") == "3000" and headline(tab) == "Every hour fits: 9 am–noon."
    tab.click("Send request")
    expect tab.is_visible(same_terms_sentence)

    tab.click("noon–1 pm")
    tab.type("Power in watts", "4001")
    expect headline(tab) == "None of these hours fit."
    tab.type("Power in watts", "4000")
    expect headline(tab) == "Every hour fits: 9 am–1 pm." and tab.count(css(".tile.full")) == 0
    expect bar(tab, 9) == "9 am–10 am: 3,000 W connected, 1,000 W spare. It fits."

    // The chart goes up to 5,000 W.
    expect style(tab, ".bar[data-hour='9'] .fits").contains("20%")
    expect style(tab, ".bar[data-hour='12'] .fits").contains("80%")

    tab.click("Send request")
    expect headline(tab) == "Every hour fits: 9 am–1 pm."
    tab.click("Change")
    expect headline(tab) == "Every hour fits: 9 am–1 pm."
  })
}

test "an overload blocks only the hours in which a change draws more, on every screen" {
  play(() => {
    (operator, sita, huller) = set_up_dry_season()
    (watts, from, verdict, standing) = each(
      (2_500, 9, "Every hour fits: 9 am–1 pm.", "Every hour"),
      (3_500, 10, "3 of 4 hours fit: 10 am–1 pm.", "3 of 4 hours"),
    )
    _ = ask_for_change(sita, huller, mill, watts, between(9, 13))
    tab = operator.open_tab("/desk")
    expect tab.texts(css("tbody tr > :nth-child(7)")) == [standing]
    tab.click("Rice huller")
    expect headline(tab) == verdict and hours_drawn(tab, "fits") == between(from, 13)
    expect tab.is_visible("The turbine blocks 9 am–10 am.") == (from == 10)
    expect between(9, 13).filter(hour => tab.is_checked(hour_text(hour))) == between(from, 13)
  })
}

test "a move to another pole is shown as fitting on a full wire that it already uses" {
  play(() => {
    (operator, sita, huller) = set_up_huller()
    _ = record_load(operator, bazaar, 3_000, between(9, 12))
    tab = sita.open_tab("/requests/{huller}/new-terms")
    tab.type("Pole", "School")
    expect headline(tab) == "Every hour fits: 9 am–noon." and tab.count(css(".way .too-much")) == 0
  })
}

test "there's no form for someone else's connection, or for one that has ended" {
  play(() => {
    (operator, sita, huller) = set_up_huller()
    expect operator.open_tab("/requests/{huller}/new-terms")
      .has_text(css(".empty"), "Only its holder")
    disconnect(operator, huller)
    expect sita.open_tab("/requests/{huller}/new-terms").has_text(css(".empty"), "has ended")
  })
}
