// Changes to a connection, as the server takes them.
import calls { Edit }
import server/scenarios { wait }
import ../share/connection { same_terms_sentence }
import ../share/hours { between }
import ./account { joined }
import ./applying { Application }
import ./main { play }
import ./requests
import ./village {
  application, apply, ask_for_change, disconnect, look_up, mill, offer, ridge, set_up_huller,
  stretch,
}

with scenarios

// ## Asking

test "only its holder can ask to change a connection, and a neighbor can't tell that it's there" {
  play(() => {
    (operator, _, huller) = set_up_huller()
    expect ask_for_change(operator, huller, mill, 100, [9]) fails e and e.kind is :forbidden
    expect ask_for_change(joined("hari"), each(huller, "missing"), mill, 100, [9]) fails e
      and e.kind is :not_found
      and e.message == "There's no such request."
  })
}

test "only a live connection can be changed" {
  play(() => {
    (operator, sita, huller) = set_up_huller()
    disconnect(operator, huller)
    (waiting, offered) = (apply(sita, mill, 100, [9]), apply(sita, mill, 100, [9]))
    offer(operator, offered, [9])
    for id in [huller, waiting, offered] {
      expect ask_for_change(sita, id, mill, 200, [9]) fails e and e.kind is :invalid
    }
  })
}

test "the present terms can't be asked for, edited in or offered" {
  play(() => {
    (operator, sita, huller) = set_up_huller()
    same = application(mill, 3_000, [11, 9, 10, 9], title: "Another name")
    expect sita.send(Server.applying.ask_for_change(huller, same)) fails e
      and e.message == same_terms_sentence

    id = ask_for_change(sita, huller, mill, 3_000, between(9, 13))
    expect sita.send(
      Server.applying.change(id, Edit.of(look_up(sita, id).application, same))
    ) fails e and e.message == same_terms_sentence
    expect offer(operator, id, [11, 10, 9]) fails e and e.message == same_terms_sentence
  })
}

test "a connection has one open change at a time, which counts among the five that may wait" {
  play(() => {
    (_, sita, huller) = set_up_huller()
    id = ask_for_change(sita, huller, mill, 3_000, between(9, 13))
    expect ask_for_change(sita, huller, mill, 100, [9]) fails e
      and e.message.contains("already has")
    others = List.filled_by(4, _ => apply(sita, ridge, 100, [6]))
    expect apply(sita, ridge, 100, [6]) fails e and e.message.contains("5 requests waiting")

    sita.send(Server.applying.cancel(id))
    _ = apply(sita, ridge, 100, [6])
    expect ask_for_change(sita, huller, mill, 100, [9]) fails e
      and e.message.contains("5 requests waiting")
    sita.send(Server.applying.cancel(others[0]))
    _ = ask_for_change(sita, huller, mill, 100, [9])
  })
}

// The huller was her first.
test "changes count among a day's twenty requests" {
  play(() => {
    (_, sita, huller) = set_up_huller()
    for _ in 0..19 {
      sita.send(Server.applying.cancel(ask_for_change(sita, huller, mill, 100, [9])))
    }

    expect ask_for_change(sita, huller, mill, 100, [9]) fails e
      and e.message.contains("20 requests today")
  })
}

test "a waiting change joins the desk's list as of when it's asked, and holds nothing" {
  play(() => {
    (operator, sita, huller) = set_up_huller()
    (other, was) = (apply(joined("hari"), ridge, 100, [6]), stretch(sita, mill))
    wait(1h)
    id = ask_for_change(sita, huller, mill, 4_000, between(9, 13))
    listed = operator.send(Server.requests.everyones())
    expect listed.map(it => it.case.id) == [huller, other, id]
    expect listed[2].made >= listed[1].made + 1h and stretch(sita, mill) == was
  })
}

test "disconnecting closes a waiting change, with the same reason and under the same operator" {
  play(() => {
    (operator, sita, huller) = set_up_huller()
    id = ask_for_change(sita, huller, ridge, 4_000, [9])
    disconnect(operator, huller)
    expect sita.send(Server.requests.one(id)).history is [_, last]
      and (last.by, last.status, last.message) == ("Admin", :closed(:dropped), "Unpaid bills")
  })
}
