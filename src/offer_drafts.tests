// What the offer form keeps on the operator's device.
import test_tabs { BrowserTab, css }
import server/scenarios
import ./account { joined }
import ./main { play }
import ./village { apply, mill, set_up_village }

with scenarios, test_tabs

const asked = [16, 17, 18, 19]
const untouched = "2,000 W, 4 pm–8 pm | 7 | "
const restricted = "2,000 W, 4 pm–6 pm | 3 | Stop by six"

fn form_of(tab: BrowserTab) -> Text {
  terms = tab.texts(css("output")).join("")
  "{terms} | {tab.value("Open for")} | {tab.value("Message (optional)")}"
}

fn restrict(tab: BrowserTab) {
  tab.click("6 pm–7 pm")
  tab.click("7 pm–8 pm")
  tab.type("Open for", "3 days")
  tab.type("Message (optional)", "Stop by six")
}

test "a half-made offer survives a reload, for that request alone, until it's sent" {
  play(() => {
    (operator, sita) = (set_up_village(), joined("sita"))
    (id, other) = (apply(sita, mill, 2_000, asked), apply(sita, mill, 2_000, asked))
    tab = operator.open_tab("/desk/requests/{id}")
    restrict(tab)
    tab.reload()
    expect form_of(tab) == restricted
    tab.visit("/desk/requests/{other}")
    expect form_of(tab) == untouched

    tab.visit("/desk/requests/{id}")
    tab.click("Send offer")
    expect tab.texts(css(".offer .terms, .offer q")) == ["2,000 W, 4 pm–6 pm", "Stop by six"]
    expect tab.has_text(css(".deadline"), "Mar 4, 2027")
    tab.click("Withdraw offer…")
    tab.type("Reason", "The river is low")
    tab.click("Withdraw offer")
    expect form_of(tab) == untouched
    tab.reload()
    expect form_of(tab) == untouched
  })
}
