// Putting a recorded connection in someone's name.
import calls { Edit }
import test_tabs { css }
import server/scenarios { TestClient }
import ../share/hours { between }
import ./account
import ./account { joined }
import ./applying { Application }
import ./connections
import ./main { play }
import ./people
import ./people { id_of }
import ./requests
import ./village {
  accept, application, apply, assign, cancel, connect, disconnect, look_up, mill, offer_change,
  school, seen, set_disabled, set_up_village, stretch,
}

with scenarios

// Returns the id of 200 W at School, 6 pm–10 pm.
fn record_lights(operator: TestClient) -> Text {
  lights = application(school, 200, between(18, 22), title: "Lights")
  operator.send(Server.connections.record(Application {
    ..lights,
    phone: "98001",
    note: "Blue door",
  }))
}

test "a recorded connection that's put in a villager's name is theirs to see and change" {
  play(() => {
    (operator, sita, hari) = (set_up_village(), joined("sita"), joined("hari"))
    id = record_lights(operator)
    expect look_up(sita, id) fails e and e.kind is :not_found
    assign(operator, id, id_of(operator, "sita"))
    expect sita.send(Server.requests.mine()) is [only]
      and only.case.id == id
      and (only.case.application.phone, only.case.application.note) == ("98001", "Blue door")
    expect hari.send(Server.requests.mine()).is_empty()
    expect look_up(hari, id) fails e and e.kind is :not_found
    expect sita.send(Server.requests.one(id)).history.map(it => "{it.by} {it.deed.name}")
      == ["Admin recorded", "Admin assigned"]
    expect stretch(sita, school).load[18] == 200

    accept(sita, offer_change(operator, sita, id, school, 500, between(18, 22)))
    expect stretch(sita, school).load[18] == 500
  })
}

test "only an operator gives one, while it's live and in nobody's name, to an enabled account" {
  play(() => {
    (operator, sita, _) = (set_up_village(), joined("sita"), joined("hari"))
    (sita_id, hari_id) = (id_of(operator, "sita"), id_of(operator, "hari"))
    (id, ended) = (record_lights(operator), record_lights(operator))
    expect sita.send(Server.connections.assign(seen(operator, id), each(sita_id, hari_id))) fails e
      and e.kind is :forbidden

    set_disabled(operator, "hari", true)
    expect assign(operator, id, hari_id) fails e and e.message == "That account is disabled."
    expect assign(operator, id, each("", "missing")) fails e
      and e.message.contains("no such account")
    disconnect(operator, ended)
    expect assign(operator, ended, sita_id) fails e and e.message == "This connection has ended."

    assign(operator, id, sita_id)
    for held in [id, connect(operator, sita, mill, 100, [6])] {
      expect assign(operator, held, id_of(operator, "admin")) fails e
        and e.message.contains("already in someone's name")
    }
  })
}

test "being given a connection uses none of a villager's twenty requests, and needs none" {
  play(() => {
    (operator, sita) = (set_up_village(), joined("sita"))
    assign(operator, record_lights(operator), id_of(operator, "sita"))
    for _ in 0..20 { cancel(sita, apply(sita, mill, 100, [6])) }

    assign(operator, record_lights(operator), id_of(operator, "sita"))
  })
}

test "an invitation isn't deleted while a live connection is in its name" {
  play(() => {
    operator = set_up_village()
    operator.send(Server.people.invite("Bo", "bo@example.com", :villager))
    (id, bo_id) = (record_lights(operator), id_of(operator, "bo"))
    assign(operator, id, bo_id)
    expect operator.send(Server.people.withdraw(bo_id)) fails e
      and e.message.contains("Disconnect it")
    disconnect(operator, id)
    operator.send(Server.people.withdraw(bo_id))
    expect operator.send(Server.requests.one(id)).listed.applicant == "A deleted account"
  })
}

test "an operator is warned, and chooses a holder by name and address" with test_tabs {
  play(() => {
    (operator, sita, hari, _) = (set_up_village(), joined("sita"), joined("hari"), joined("gita"))
    _ = hari.send(Server.account.rename(Edit.of("hari", "sita")))
    set_disabled(operator, "gita", true)
    desk = operator.open_tab("/desk/requests/{record_lights(operator)}")
    desk.click("Put in someone's name…")
    expect desk.has_text(css("dialog .alert"), "will see its phone number, note and history")
    desk.type("Name or email address", "ita")
    expect desk.texts(css("[role=option]"))
      == ["sita (hari@example.com)", "sita (sita@example.com)"]
    desk.click(css("[role=option]", text: "sita (sita@example.com)"))
    desk.click("Put in their name")
    expect desk.texts(css(".facts .account-address")) == ["sita@example.com"]
    expect not desk.is_visible("Put in someone's name…") and desk.count(css("dialog[open]")) == 0

    tab = sita.open_tab("/requests")
    expect tab.is_visible("School, recorded Mar 1, 2027")
    tab.click("Lights")
    expect tab.texts(css(".history p"))
      == ["Admin recorded this connection", "Admin put it in the name of sita"]
    expect tab.texts(css(".facts dd"))
      == ["Mill", "School", "200 W", "6 pm–10 pm", "98001", "Blue door"]
    expect tab.is_visible("Ask for a change") and not tab.screen().contains("@")
  })
}
