// Changes to a connection, as the server takes them.
import calls { Edit }
import server/scenarios { TestClient, move_clock, wait }
import ../share/connection { same_terms_sentence }
import ../share/hours { between, unbroken }
import ../share/stretches { turbine }
import ./account { joined }
import ./applying { Application }
import ./main { play }
import ./requests
import ./village {
  accept, application, apply, ask_for_change, bazaar, cancel, decline, disconnect, look_up, mill,
  offer, offer_change, record_load, remove_pole, rewire, ridge, school, set_output,
  set_up_dry_season, set_up_huller, stretch, withdraw,
}

with scenarios

// ## Asking

test "only its holder can ask to change a connection, and a neighbor can't tell that it's there" {
  play(() => {
    (operator, _, huller) = set_up_huller()
    expect ask_for_change(operator, huller, mill, 100, [9]) fails e and e.kind is :forbidden
    expect ask_for_change(joined("hari"), each(huller, "missing"), mill, 100, [9]) fails e
      and e.kind is :not_found
      and e.message == "There's no such request."
  })
}

test "only a live connection can be changed" {
  play(() => {
    (operator, sita, huller) = set_up_huller()
    disconnect(operator, huller)
    (waiting, offered) = (apply(sita, mill, 100, [9]), apply(sita, mill, 100, [9]))
    offer(operator, offered, [9])
    for id in [huller, waiting, offered] {
      expect ask_for_change(sita, id, mill, 200, [9]) fails e and e.kind is :invalid
    }
  })
}

test "the present terms can't be asked for, edited in or offered" {
  play(() => {
    (operator, sita, huller) = set_up_huller()
    same = application(mill, 3_000, [11, 9, 10, 9], title: "Another name")
    expect sita.send(Server.applying.ask_for_change(huller, same)) fails e
      and e.message == same_terms_sentence

    id = ask_for_change(sita, huller, mill, 3_000, between(9, 13))
    expect sita.send(
      Server.applying.change(id, Edit.of(look_up(sita, id).application, same))
    ) fails e and e.message == same_terms_sentence
    expect offer(operator, id, [11, 10, 9]) fails e and e.message == same_terms_sentence
  })
}

test "a connection has one open change at a time, which counts among the five that may wait" {
  play(() => {
    (_, sita, huller) = set_up_huller()
    id = ask_for_change(sita, huller, mill, 3_000, between(9, 13))
    expect ask_for_change(sita, huller, mill, 100, [9]) fails e
      and e.message.contains("already has")
    others = List.filled_by(4, _ => apply(sita, ridge, 100, [6]))
    expect apply(sita, ridge, 100, [6]) fails e and e.message.contains("5 requests waiting")

    cancel(sita, id)
    _ = apply(sita, ridge, 100, [6])
    expect ask_for_change(sita, huller, mill, 100, [9]) fails e
      and e.message.contains("5 requests waiting")
    cancel(sita, others[0])
    _ = ask_for_change(sita, huller, mill, 100, [9])
  })
}

// The huller was her first.
test "changes count among a day's twenty requests" {
  play(() => {
    (_, sita, huller) = set_up_huller()
    for _ in 0..19 { cancel(sita, ask_for_change(sita, huller, mill, 100, [9])) }

    expect ask_for_change(sita, huller, mill, 100, [9]) fails e
      and e.message.contains("20 requests today")
  })
}

test "a waiting change joins the desk's list as of when it's asked, and holds nothing" {
  play(() => {
    (operator, sita, huller) = set_up_huller()
    (other, was) = (apply(joined("hari"), ridge, 100, [6]), stretch(sita, mill))
    wait(1h)
    id = ask_for_change(sita, huller, mill, 4_000, between(9, 13))
    listed = operator.send(Server.requests.everyones())
    expect listed.map(it => it.case.id) == [huller, other, id]
    expect listed[2].made >= listed[1].made + 1h and stretch(sita, mill) == was
  })
}

test "disconnecting closes a waiting change, with the same reason and under the same operator" {
  play(() => {
    (operator, sita, huller) = set_up_huller()
    id = ask_for_change(sita, huller, ridge, 4_000, [9])
    disconnect(operator, huller)
    expect sita.send(Server.requests.one(id)).history is [_, last]
      and (last.by, last.status, last.message) == ("Admin", :closed(:dropped), "Unpaid bills")
  })
}

// ## The load

fn live_connections(villager: TestClient) -> List<Text> {
  cases = villager.send(Server.requests.mine()).map(it => it.case)
  cases.filter(case => case.status is :connected(_)).map(case => case.id)
}

// Offers each of a request's hours by itself, and returns those that the server had room for.
fn offerable_hours(operator: TestClient, id: Str) -> List<Int> {
  look_up(operator, id).application.hours.filter(hour => {
    offer(operator, id, [hour]) catch refusal {
      expect refusal.message.starts_with("That would overload")
      return false
    }

    withdraw(operator, id)
    true
  })
}

test "an offered change holds only what's above the old terms, and accepting swaps them" {
  play(() => {
    (operator, sita, huller) = set_up_huller()
    id = offer_change(operator, sita, huller, mill, 4_000, between(9, 13))
    expect stretch(sita, mill).load[8..14] == [0, 4_000, 4_000, 4_000, 4_000, 0]
    expect stretch(sita, mill).offered[8..14] == [0, 1_000, 1_000, 1_000, 4_000, 0]
    expect live_connections(sita) == [huller]

    accept(sita, id)
    expect stretch(sita, mill).load[8..14] == [0, 4_000, 4_000, 4_000, 4_000, 0]
    expect stretch(sita, mill).offered.max() == 0 and live_connections(sita) == [id]
    expect look_up(sita, huller).status == :closed(:replaced(id))
    expect ask_for_change(sita, huller, mill, 100, [9]) fails e and e.message.contains("replaced")

    again = offer_change(operator, sita, id, mill, 2_500, [9])
    accept(sita, again)
    expect stretch(sita, mill).load.sum() == 2_500 and live_connections(sita) == [again]
  })
}

test "a change that takes one watt too many fits in no hour" {
  play(() => {
    (operator, sita, huller) = set_up_huller()
    id = ask_for_change(sita, huller, mill, 4_001, between(9, 13))
    expect offerable_hours(operator, id).is_empty()
    expect offer(operator, id, [9]) fails e
      and e.message
        == "That would overload the wire to Mill. It has 1,000 W to spare at {unbroken("9 am–10 am")}, and this needs 1,001 W more."
  })
}

test "a move to another pole counts once on the wires that both ways share" {
  play(() => {
    (operator, sita, huller) = set_up_huller()
    _ = record_load(operator, bazaar, 3_000, between(9, 12))
    id = offer_change(operator, sita, huller, school, 3_000, between(9, 12))
    wires = [mill, school, bazaar, turbine]
    expect wires.map(it => stretch(sita, it).load[9]) == [3_000, 3_000, 6_000, 6_000]
    for pole in [mill, school] {
      expect remove_pole(operator, pole) fails e and e.message.contains("open requests")
    }

    accept(sita, id)
    expect wires.map(it => stretch(sita, it).load[9]) == [0, 3_000, 6_000, 6_000]
    remove_pole(operator, mill)
  })
}

test "the old and the offered hours are both held, until one or the other is given up" {
  play(() => {
    (operator, sita, huller) = set_up_huller()
    (id, was) = (
      ask_for_change(sita, huller, mill, 3_000, between(14, 17)),
      sita.send(Server.requests.one(huller)),
    )
    offer(operator, id, between(14, 16), days: 1)
    neighbors = apply(joined("hari"), mill, 2_000, [9, 14])
    expect offerable_hours(operator, neighbors).is_empty()

    ending = each("accepted", "declined", "withdrawn", "expired")
    match ending {
      "accepted" => accept(sita, id)
      "declined" => decline(sita, id)
      "withdrawn" => withdraw(operator, id)
      else => {
        move_clock(24h)
        wait(3s)
      }
    }

    expect offerable_hours(operator, neighbors) == [if ending == "accepted" { 9 } else { 14 }]
    now = sita.send(Server.requests.one(huller))
    expect ending == "accepted" or (now.listed == was.listed and now.history == was.history)
  })
}

test "an overload doesn't stop a mill from cutting back" {
  play(() => {
    (operator, sita, huller) = set_up_dry_season()
    id = offer_change(operator, sita, huller, mill, 2_500, between(9, 13))
    expect stretch(sita, turbine).load[9] == 7_000
    accept(sita, id)
    expect stretch(sita, turbine).load[9] == 6_500
  })
}

test "an offered change is kept its room only where it draws more" {
  play(() => {
    (operator, sita, huller) = set_up_dry_season()
    id = ask_for_change(sita, huller, mill, 3_500, between(9, 13))
    expect offerable_hours(operator, id) == between(10, 13)
    offer(operator, id, between(10, 13))
    set_output(operator, 3_500)
    expect set_output(operator, 3_499) fails e and e.message.contains("Withdraw that offer first")
    expect record_load(operator, ridge, 1, [10]) fails e and e.message.contains("Withdraw that")
    _ = record_load(operator, ridge, 1, [9])
  })
}

test "moving the old pole away leaves an offered change needing room of its own" {
  play(() => {
    (operator, sita, huller) = set_up_huller()
    _ = record_load(operator, bazaar, 3_001, [9])
    _ = offer_change(operator, sita, huller, school, 3_000, [9])
    expect rewire(operator, mill, ridge, 4_000) fails e
      and e.message.contains("An open offer to sita would then overload the wire to Bazaar")
  })
}

test "a refusal names the offer that needs the room, and not a change that needs none" {
  play(() => {
    (operator, sita, huller) = set_up_huller()
    offer(operator, apply(joined("hari"), ridge, 100, [9]), [9])
    _ = offer_change(operator, sita, huller, mill, 2_000, [9])
    expect set_output(operator, 3_099) fails e and e.message.starts_with("An open offer to hari")
  })
}
