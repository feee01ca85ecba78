import test_tabs { BrowserTab, css }
import server/scenarios { kill, start, wait }
import ../share/stretches { turbine }
import ./account { joined, sign_in_by_form }
import ./main { play }
import ./requests
import ./village {
  accept, application, apply, cancel, connect, edit_watts, look_up, mill, offer, remove_pole, ridge,
  set_up_evening, set_up_village,
}

with scenarios

test "a villager applies, edits their request and cancels it" {
  play(() => {
    (_, sita) = (set_up_village(), joined("sita"))
    id = apply(sita, mill, 3_000, [11, 9, 10, 9])
    edit_watts(sita, id, 2_500)
    expect look_up(sita, id).application == application(mill, 2_500, [9, 10, 11])

    cancel(sita, id)
    expect edit_watts(sita, id, 100) fails e and e.message == "This request was canceled."
    expect sita.send(Server.requests.one(id)).history.map(it => it.deed.name)
      == ["applied", "changed", "closed"]
  })
}

test "a request that's edited keeps its place" {
  play(() => {
    (_, sita) = (set_up_village(), joined("sita"))
    id = apply(sita, mill, 3_000, [9])
    made = sita.send(Server.requests.mine())[0].made
    wait(1h)
    edit_watts(sita, id, 2_500)
    expect sita.send(Server.requests.mine())[0].made == made
  })
}

test "a request needs a pole that's on the line, and real hours" {
  play(() => {
    (_, sita) = (set_up_village(), joined("sita"))
    expect apply(sita, each(turbine, 99), 100, [6]) fails e and e.field == "pole"
    expect apply(sita, mill, 100, []) fails e and e.field == "hours"
    expect apply(sita, mill, 100, [6, 24]) fails e and e.field == "hours"
  })
}

test "another villager can't see a request, and even an operator can't edit or cancel it" {
  play(() => {
    (operator, sita, hari) = (set_up_village(), joined("sita"), joined("hari"))
    id = apply(sita, mill, 100, [6])
    expect hari.send(Server.requests.mine()).is_empty()
    expect look_up(hari, id) fails e and e.kind is :not_found
    expect cancel(hari, id) fails e and e.kind is :not_found
    expect edit_watts(operator, id, 50) fails e and e.kind is :forbidden
    expect cancel(operator, id) fails e and e.kind is :forbidden
  })
}

test "a villager has at most five requests waiting" {
  play(() => {
    (_, sita) = (set_up_village(), joined("sita"))
    ids = List.filled_by(5, _ => apply(sita, mill, 100, [6]))
    expect apply(sita, mill, 100, [6]) fails e and e.message.contains("5 requests waiting")
    _ = apply(joined("hari"), mill, 100, [6])
    cancel(sita, ids[0])
    _ = apply(sita, mill, 100, [6])
  })
}

// A scene begins at 2:45 pm in Nepal.
test "a villager makes at most twenty requests in a day, even if they're canceled" {
  play(() => {
    (_, sita) = (set_up_village(), joined("sita"))
    for _ in 0..20 { cancel(sita, apply(sita, mill, 100, [6])) }

    wait(9h + 10m)
    expect apply(sita, mill, 100, [6]) fails e and e.message.contains("20 requests today")
    _ = apply(joined("hari"), mill, 100, [6])
    wait(5m)
    _ = apply(sita, mill, 100, [6])
  })
}

test "a request can't be edited without end, but can still be answered or canceled" {
  play(() => {
    (operator, sita) = (set_up_village(), joined("sita"))
    id = apply(sita, mill, 100, [6])
    for watts in 1..30 { edit_watts(sita, id, watts) }
    expect edit_watts(sita, id, 100) fails e and e.message.contains("changed too many times")
    if each(true, false) {
      cancel(sita, id)
    } else {
      offer(operator, id, [6])
      accept(sita, id)
    }
  })
}

test "a request is made once, even if it's sent again after the server is killed" {
  play(() => {
    (_, sita) = (set_up_village(), joined("sita"))
    same_call = sita.with_header("idempotency-key", "k1")
    id = apply(same_call, mill, 100, [6])
    kill()
    start([])
    expect apply(same_call, mill, 100, [6]) == id
    expect sita.send(Server.requests.mine()).size == 1
  })
}

test "a pole isn't removed until its requests are closed" {
  play(() => {
    (operator, sita) = (set_up_village(), joined("sita"))
    id = apply(sita, ridge, 100, [6])
    expect remove_pole(operator, ridge) fails e and e.message.contains("open requests")
    cancel(sita, id)
    remove_pole(operator, ridge)
    expect sita.send(Server.requests.mine())[0].pole_name == "A pole that was removed"
  })
}

// ## Through the page

fn fill_in_huller(tab: BrowserTab) {
  tab.click("Mill")
  tab.click("Rice huller, 2,200 W")
  tab.type("Pole", "Mill")
}

test "the form shows which hours fit as it's filled in, and sends what was chosen" with test_tabs {
  play(() => {
    sita = set_up_evening().1
    tab = sita.open_tab("/apply")
    fill_in_huller(tab)
    expect tab.is_visible("Every hour fits: 9 am–4 pm.")

    tab.click("Evening")
    tab.click("9 pm–10 pm")
    expect tab.is_visible("3 of 4 hours fit: 5 pm–7 pm, 8 pm–9 pm.")
    expect tab.texts(css(".tile small"))[17..21] == ["4,000", "4,000", "2,000", "4,000"]
    expect tab.texts(css(".tile.full strong")) == ["7 pm"]
    tab.type("Power in watts", "2000")
    expect tab.count(css(".tile.full")) == 0
    tab.type("Power in watts", "2200")

    tab.click("Keep those that fit")
    tab.click("Send request")
    expect tab.texts(css(".facts dd")) == ["Mill", "Mill", "2,200 W", "5 pm–7 pm, 8 pm–9 pm"]
  })
}

test "a mistake on the form is explained, and the rest stays" with test_tabs {
  play(() => {
    tab = set_up_evening().1.open_tab("/apply")
    fill_in_huller(tab)
    tab.type("Power in watts", "0")
    tab.click("Clear")
    tab.click("Send request")
    expect tab.is_visible("Enter a whole number of watts, from 1 to 1,000,000.")
    tab.type("Power in watts", "500")
    tab.click("Send request")
    expect tab.is_visible("Choose at least one hour of the day.")
    expect tab.value("Short description") == "Rice huller"
  })
}

test "a request is sent once, whatever the network does" with test_tabs {
  play(() => {
    (_, sita) = (set_up_village(), joined("sita"))
    tab = sita.open_tab("/apply")
    fill_in_huller(tab)
    tab.set_network(each(:lost_request(1), :lost_reply(1), :repeat(5s)))
    tab.click("Send request")
    wait(45s)
    expect sita.send(Server.requests.mine()).size == 1 and tab.is_visible("sita applied")
  })
}

test "a villager edits a request, cancels it, and applies again from it" with test_tabs {
  play(() => {
    (_, sita) = (set_up_village(), joined("sita"))
    tab = sita.open_tab("/requests/{apply(sita, mill, 900, [9])}")
    tab.click("Change")
    tab.type("Pole", "Ridge")
    tab.click("8 am–9 am")
    tab.click("Save")
    tab.click("Cancel request")
    tab.click("Cancel it")
    expect tab.texts(css(".history p"))
      == ["sita applied", "sita changed the request", "Canceled by sita"]

    tab.click("Apply again")
    tab.click("Send request")
    expect tab.texts(css(".facts dd")) == ["Mill", "Ridge", "900 W", "8 am–10 am"]
    expect sita.send(Server.requests.mine()).size == 2
  })
}

test "applying again from a pole that has been removed needs another to be chosen" with test_tabs {
  play(() => {
    (operator, sita) = (set_up_village(), joined("sita"))
    id = apply(sita, mill, 2_000, [9])
    cancel(sita, id)
    remove_pole(operator, mill)
    tab = sita.open_tab("/requests/{id}")
    tab.click("Apply again")
    expect tab.value("Power in watts") == "2000" and tab.value("Pole") == ""
    expect tab.is_visible("Choose a pole to see which hours have room.")
    tab.click("Send request")
    expect tab.is_visible("Choose one of the options.")
    expect sita.send(Server.requests.mine()).size == 1
  })
}

// Opens one of the five screens that have the application form, and fills it in.
fn begin_application(screen: Str) -> BrowserTab {
  (operator, sita) = (set_up_village(), joined("sita"))
  id = if screen == "new-terms" {
    connect(operator, sita, ridge, 900, [9])
  } else {
    apply(sita, ridge, 900, [9])
  }

  if screen == "again" { cancel(sita, id) }
  client = if screen == "record" { operator } else { sita }
  tab = client.open_tab(match screen {
    "apply" => "/apply"
    "record" => "/desk/record"
    else => "/requests/{id}/{screen}"
  })

  fill_in_huller(tab)
  tab.click("5 am–6 am")
  tab.type("Note (optional)", "Behind the temple")
  wait(2s)
  tab
}

test "a half-made application is still there after a reload" with test_tabs {
  play(() => {
    tab = begin_application(each("apply", "again", "change", "new-terms", "record"))
    tab.reload()
    expect tab.is_visible("Every hour fits: 5 am–6 am, 9 am–4 pm.") and tab.is_checked("Mill")
    expect tab.is_visible("On the way to Mill") and tab.value("Power in watts") == "2200"
    expect tab.value("Note (optional)") == "Behind the temple"
  })
}

// The page only knows this if the form's own handler gave `form` to the mutation.
test "if a form's reply is lost and the page is reloaded, it says that the form was saved"
    with test_tabs {
  play(() => {
    (screen, button) = each(
      ("apply", "Send request"),
      ("again", "Send request"),
      ("change", "Save"),
      ("new-terms", "Send request"),
      ("record", "Record"),
    )
    tab = begin_application(screen)
    tab.set_network(:lost_reply(1))
    tab.click(button)
    tab.reload()
    wait(45s)
    expect tab.has_text(css("body"), "The form that you sent before this page loaded was saved.")
  })
}

test "on one device, each form starts from its own watts and keeps its own draft" with test_tabs {
  play(() => {
    operator = set_up_village()
    waiting = apply(operator, mill, 300, [9])
    connected = connect(operator, operator, mill, 400, [9])
    forms: List<(Text, Text, Text)> = [
      ("/apply", "", "111"),
      ("/desk/record", "", "222"),
      ("/requests/{waiting}/change", "300", "333"),
      ("/requests/{connected}/new-terms", "400", "444"),
    ]

    tab = operator.open_tab("/")
    for (address, at_first, typed) in forms {
      tab.visit(address)
      expect tab.value("Power in watts") == at_first
      tab.type("Power in watts", typed)
      wait(2s)
    }

    for (address, _, typed) in forms {
      tab.visit(address)
      expect tab.value("Power in watts") == typed
    }
  })
}

test "a draft is gone once it's sent or canceled, or its writer signs out" with test_tabs {
  play(() => {
    (screen, button) = each(
      ("apply", "Send request"),
      ("record", "Record"),
      ("change", "Cancel"),
      ("new-terms", "Cancel"),
      ("apply", "Sign out"),
    )
    tab = begin_application(screen)
    address = tab.address()
    tab.click(button)
    if button == "Sign out" { sign_in_by_form(tab, "sita", "a-password") }
    tab.visit(address)
    expect tab.value("Note (optional)") == "" and not tab.screen().contains("Behind the temple")
  })
}
