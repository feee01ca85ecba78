import tasks
import test_tabs { css }
import server/scenarios { TestClient, becomes_true, kill, move_clock, start, wait }
import ../share/hours { unbroken }
import ../share/status { disabled_sentence }
import ../share/stretches { turbine }
import ./account { joined, signed_in }
import ./main { play }
import ./people { invited }
import ./village {
  accept, apply, bazaar, connect, decline, edit_watts, look_up, mill, offer, ridge, school, seen,
  set_disabled, set_up_evening, set_up_village, stretch, turn_down, withdraw,
}

with scenarios

fn spare_at(client: TestClient, id: Int, hour: Int) -> Int { stretch(client, id).spare(hour) }

// ## What fits

test "an offer may fill a wire exactly, but not by a watt more" {
  play(() => {
    (operator, sita) = (set_up_village(), joined("sita"))
    expect offer(operator, apply(sita, mill, 4_001, [9]), [9]) fails e
      and e.message
        == "That would overload the wire to Mill. It has 4,000 W to spare at {unbroken("9 am–10 am")}, and this needs 4,001 W."
    offer(operator, apply(sita, mill, 4_000, [9]), [9])
  })
}

test "a shared wire further up, or the turbine, can be what's too full" {
  play(() => {
    (operator, sita) = (set_up_village(), joined("sita"))
    _ = connect(operator, sita, mill, 4_000, [9])
    expect offer(operator, apply(sita, school, 2_001, [9]), [9]) fails e
      and e.message.contains("the wire to Bazaar")
    _ = connect(operator, sita, school, 2_000, [9])
    expect offer(operator, apply(sita, ridge, 4_001, [9]), [9]) fails e
      and e.message.contains("the turbine")
  })
}

test "when a full day won't fit, the other hours can be offered, and only those are held" {
  play(() => {
    (operator, sita, hari) = (set_up_village(), joined("sita"), joined("hari"))
    _ = connect(operator, sita, mill, 3_000, [18])
    id = apply(hari, mill, 2_000, [17, 18, 19, 20])
    expect offer(operator, id, [17, 18, 19, 20]) fails e
      and e.message.contains(unbroken("6 pm–7 pm"))
    expect offer(operator, id, [16, 17]) fails e
      and e.message == "Offer only hours that were asked for."
    expect offer(operator, id, []) fails e and e.field == "hours"
    offer(operator, id, [17, 19])
    accept(hari, id)
    expect stretch(hari, mill).load[16..22] == [0, 2_000, 3_000, 2_000, 0, 0]
  })
}

test "an open offer holds its power until it's declined, withdrawn or expires" {
  play(() => {
    (operator, sita, hari) = (set_up_village(), joined("sita"), joined("hari"))
    (first, second) = (apply(sita, mill, 3_000, [9]), apply(hari, mill, 3_000, [9]))
    offer(operator, first, [9], days: 1)
    wait(23h)
    expect offer(operator, second, [9]) fails e and e.message.contains("1,000 W to spare")
    match each("decline", "withdraw", "expire") {
      "decline" => decline(sita, first)
      "withdraw" => withdraw(operator, first, reason: "A mistake")
      else => wait(61m)
    }

    offer(operator, second, [9])
    expect accept(sita, first) fails e and e.kind is :invalid
    expect spare_at(sita, mill, 9) == 1_000
  })
}

test "two operators race to offer the same spare power to five people, and it's given once" {
  play(() => {
    operators = [set_up_village(), invited("ram", :operator).0]
    calls = ["a", "b", "c", "d", "e"].map(name => {
      villager = joined(name)
      Server.offers.make(seen(villager, apply(villager, mill, 1_500, [9])), [9], 3, "")
    })

    simulate(only: [], () => {
      replies = tasks.map_index(calls.size, i => operators[i % 2].post_call(calls[i]))
      expect replies.count(reply => reply.status() == 200) == 2
      expect spare_at(operators[0], mill, 9) == 1_000
    })
  })
}

// ## Who answers, and when

test "only the applicant accepts or declines, and only an operator offers" {
  play(() => {
    (operator, sita, hari) = (set_up_village(), joined("sita"), joined("hari"))
    id = apply(sita, mill, 500, [9])
    expect offer(sita, id, [9]) fails e and e.kind is :forbidden
    expect turn_down(sita, id) fails e and e.kind is :forbidden
    expect accept(sita, id) fails e and e.message.contains("no open offer")

    offer(operator, id, [9])
    answer = each(Server.offers.accept(seen(sita, id)), Server.offers.decline(seen(sita, id)))
    expect hari.send(answer) fails e and e.kind is :not_found
    expect operator.send(answer) fails e and e.message == "Only the applicant can do that."
    expect withdraw(sita, id, reason: "No") fails e and e.kind is :forbidden
    sita.send(answer)
  })
}

test "a disabled account is offered nothing, so its neighbor can have the power" {
  play(() => {
    (operator, bo, sita) = (set_up_village(), invited("bo").0, joined("sita"))
    (first, second) = (apply(bo, mill, 4_000, [9, 10]), apply(sita, mill, 4_000, [9, 10]))
    set_disabled(operator, "bo", true)
    expect offer(operator, first, [9, 10], days: 30) fails e
      and e.message == "The applicant's account is disabled, so nobody could accept an offer."
    expect offer(operator, first, []) fails e and e.message == disabled_sentence
    detail = operator.send(Server.requests.one(first))
    expect detail.listed.case.status is :waiting and detail.history.size == 1
    expect stretch(operator, mill).load.max() == 0

    offer(operator, second, [9])
    set_disabled(operator, "bo", false)
    offer(operator, first, [10])
    expect stretch(operator, mill).load[9..11] == [4_000, 4_000]
  })
}

test "an offer that's open when its account is disabled stands until it expires" {
  play(() => {
    (operator, bo) = (set_up_village(), invited("bo").0)
    id = apply(bo, mill, 4_000, [9])
    offer(operator, id, [9], days: 1)
    set_disabled(operator, "bo", true)
    wait(23h)
    expect look_up(operator, id).status is :offered(_) and spare_at(operator, mill, 9) == 0
    wait(61m)
    expect look_up(operator, id).status is :closed(:expired)
  })
}

test "an offer is open for just the days that were chosen, however many" {
  days = each(1..=30)
  play(() => {
    operator = set_up_village()
    (answered, unanswered) = (apply(operator, mill, 500, [9]), apply(operator, mill, 300, [9]))
    for id in [answered, unanswered] { offer(operator, id, [9], days: days) }

    // A session lasts for 30 days at most.
    move_clock(24h * days - 1m)
    later = signed_in("admin")
    wait(5s)
    expect stretch(later, mill).offered[9] == 800
    accept(later, answered)
    wait(2m - 5s)
    expect look_up(later, unanswered).status is :closed(:expired)
      and spare_at(later, mill, 9) == 3_500
  })
}

test "an offer that expires while the server is down can't be accepted, even if the clock goes back" {
  play(() => {
    (operator, sita) = (set_up_village(), joined("sita"))
    id = apply(sita, mill, 500, [9])
    offer(operator, id, [9], days: 1)
    accepting = Server.offers.accept(seen(sita, id))
    kill()
    wait(25h)
    start([])
    expect sita.send(accepting) fails e and e.message.starts_with("This offer has expired")
    wait(5s)
    move_clock(-3h)
    expect sita.send(accepting) fails e and e.message.starts_with("This offer has expired")
    expect spare_at(sita, turbine, 9) == 10_000
  })
}

test "an accepted offer doesn't expire" {
  play(() => {
    (operator, sita) = (set_up_village(), joined("sita"))
    id = connect(operator, sita, mill, 500, [9])
    wait(96h)
    expect look_up(sita, id).status is :connected(_) and spare_at(sita, bazaar, 9) == 5_500
  })
}

test "nobody decides on terms that they haven't seen" {
  play(() => {
    (operator, sita) = (set_up_village(), joined("sita"))
    id = apply(sita, mill, 500, [9, 10])
    offering = Server.offers.make(seen(operator, id), [9], 3, "")
    edit_watts(sita, id, 3_500)
    expect operator.send(offering) fails e and e.code == "changed_elsewhere"

    offer(operator, id, [9, 10])
    accepting = Server.offers.accept(seen(sita, id))
    expect edit_watts(sita, id, 4_000) fails e and e.message == "This request has an open offer."
    withdraw(operator, id, reason: "Too much")
    offer(operator, id, [9])
    expect sita.send(accepting) fails e and e.code == "changed_elsewhere"
  })
}

test "if an offer is accepted and withdrawn at once, just one of those happens" {
  play(() => {
    (operator, sita) = (set_up_village(), joined("sita"))
    id = apply(sita, mill, 500, [9])
    offer(operator, id, [9])
    both = [
      sita.new_call(Server.offers.accept(seen(sita, id))),
      operator.new_call(Server.offers.withdraw(seen(sita, id), "No")),
    ]

    simulate(only: [], () => {
      worked = tasks.map_index(2, i => both[i].send().status() == 200)
      expect worked[0] != worked[1]
      expect spare_at(sita, mill, 9) == if worked[0] { 3_500 } else { 4_000 }
    })
  })
}

test "an offer is made once, even if the server crashes or its disk fails" {
  play(() => {
    (operator, sita) = (set_up_village(), joined("sita"))
    id = apply(sita, mill, 500, [9])
    offering = Server.offers.make(seen(sita, id), [9], 3, "")
    same_call = operator.with_header("idempotency-key", "first-offer")
    _ = simulate(() => same_call.post_call(offering))
    same_call.send(offering)
    expect spare_at(sita, mill, 9) == 3_500
    expect sita.send(Server.requests.one(id)).history.size == 2
  })
}

// ## Through the page

test "an operator offers restricted hours, and the applicant's open screen lets her accept"
    with test_tabs {
  play(() => {
    (operator, sita) = set_up_evening()
    id = apply(sita, school, 2_000, [16, 17, 18, 19])
    (desk, phone) = (operator.open_tab("/requests/{id}"), sita.open_tab("/requests/{id}"))
    expect not phone.is_visible("Send offer") and not desk.is_visible("Change")
    expect desk.texts(css("output")) == ["2,000 W, 4 pm–6 pm, 7 pm–8 pm"]
    expect desk.is_disabled("6 pm–7 pm") and desk.is_disabled("3 pm–4 pm")
    desk.click("7 pm–8 pm")
    desk.type("Open for", "3 days")
    desk.type("Message (optional)", "Stop by six")
    desk.click("Send offer")
    expect desk.is_visible("Withdraw offer…") and not desk.is_visible("Accept offer")

    expect becomes_true(15s, () => phone.is_visible("You have an offer"))
    expect phone.texts(css(".offer .terms")) == ["2,000 W, 4 pm–6 pm"]
    expect phone.is_visible("Restricted hours. This doesn't include 6 pm–8 pm.")
    expect phone.count(css(".offer .fits")) == 2 and phone.count(css(".offer .too-much")) == 2
    expect phone.attribute(css(".offer i:nth-of-type(18).fits"), "data-tip") == "5 pm–6 pm"
    expect phone.attribute(css(".offer i:nth-of-type(20).too-much"), "data-tip") == "7 pm–8 pm"
    expect phone.has_text(css(".deadline"), "Mar 4, 2027")
      and phone.has_text(css(".offer"), "Stop by six")
    expect not phone.is_visible("Withdraw offer…")
    phone.click("Accept offer")
    expect phone.texts(css(".connection .terms")) == ["2,000 W, 4 pm–6 pm"]
    expect phone.texts(css(".history p"))
      == ["sita applied", "Admin offered 4 pm–6 pm", "sita accepted"]
  })
}

test "each choice of days on the form gives an offer of just that many" with test_tabs {
  days = each(1, 3, 7, 14, 30)
  play(() => {
    operator = set_up_village()
    id = apply(operator, mill, 500, [9])
    tab = operator.open_tab("/requests/{id}")
    tab.type("Open for", days.with_noun("day", "days"))
    tab.click("Send offer")
    made = operator.send(Server.requests.one(id)).history[1]
    expect made.status is :offered(open) and open.expires.ms() - made.at.ms() == days * 86_400_000
  })
}

test "of two operators who see the same spare power, the second is told where it went"
    with test_tabs {
  play(() => {
    (first, second, sita) = (set_up_village(), invited("ram", :operator).0, joined("sita"))
    fast = first.open_tab("/requests/{apply(sita, mill, 3_000, [9])}")
    slow = second.open_tab("/requests/{apply(sita, mill, 3_000, [9, 10])}")
    slow.set_network(:late_request(2s))
    slow.click("Send offer")
    fast.click("Send offer")
    expect becomes_true(
      10s,
      () => slow.has_text(css("form"), "That would overload the wire to Mill."),
    )

    slow.set_network(:ok)
    expect becomes_true(15s, () => slow.is_visible("Choose all that fit"))
    slow.click("Choose all that fit")
    slow.click("Send offer")
    expect stretch(sita, mill).load[9..11] == [3_000, 3_000]
  })
}

test "a disabled account's request says so in place of the offer form, and can be turned down"
    with test_tabs {
  play(() => {
    (operator, bo) = (set_up_village(), invited("bo").0)
    tab = operator.open_tab("{each("", "/desk")}/requests/{apply(bo, mill, 4_000, [9])}")
    expect tab.is_visible("Send offer")
    for is_disabled in [true, false, true] {
      set_disabled(operator, "bo", is_disabled)
      expect becomes_true(15s, () => tab.is_visible("Send offer") != is_disabled)
      expect tab.has_text(css("main"), "The applicant's account is disabled") == is_disabled
    }

    tab.click("Turn down…")
    tab.type("Reason", "Moved away")
    tab.click("Turn down")
    expect tab.is_visible("This request was turned down.")
  })
}

test "an Accept that arrives after the deadline is refused, and says why" with test_tabs {
  play(() => {
    (operator, sita) = (set_up_village(), joined("sita"))
    id = apply(sita, mill, 500, [9])
    offer(operator, id, [9], days: 1)
    wait(24h - 5s)
    tab = sita.open_tab("/requests/{id}")
    tab.set_network(:offline)
    tab.click("Accept offer")
    wait(6s)
    tab.set_network(:ok)
    expect becomes_true(30s, () => tab.is_visible("Apply again"))
    expect tab.has_text(css("main"), "This offer has expired") and spare_at(sita, mill, 9) == 4_000
  })
}

test "an applicant declines an offer, after being asked if she's sure" with test_tabs {
  play(() => {
    sita = set_up_evening().1
    tab = sita.open_tab("/requests/{sita.send(Server.requests.mine())[1].case.id}")
    tab.click("Decline")
    tab.click("Decline it")
    expect tab.is_visible("This offer was declined.") and spare_at(sita, mill, 19) == 4_000
  })
}

test "an operator gives a reason to withdraw, turn down or disconnect" with test_tabs {
  play(() => {
    (operator, sita) = (set_up_village(), joined("sita"))
    (offered, connected) = (apply(sita, mill, 500, [9]), connect(operator, sita, mill, 100, [9]))
    offer(operator, offered, [9])
    tab = operator.open_tab("/")
    for (id, button) in [
      (offered, "Withdraw offer"),
      (offered, "Turn down"),
      (connected, "Disconnect"),
    ] {
      tab.visit("/requests/{id}")
      tab.click("{button}…")
      tab.type("Reason", " ")
      tab.click(button)
      expect tab.is_visible("Give a reason, in up to 500 characters.")
      tab.type("Reason", "The river is low")
      tab.click(button)
    }

    phone = sita.open_tab("/requests/{offered}")
    expect phone.texts(css(".history p"))[2..]
      == ["Admin withdrew the offer", "Turned down by Admin"]
    expect phone.texts(css(".card q")) == ["The river is low"] and spare_at(sita, mill, 9) == 4_000
  })
}
