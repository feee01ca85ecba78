// Calls that overlap, tried in many orders. The operator is their own applicant here, since a short
// set-up leaves time for more orders.
import calls { Edit, Seen }
import tasks
import server/scenarios { TestClient, checkpoint, move_clock, wait }
import ../share/overloads { not_agreed }
import ./applying
import ./connections
import ./main { play }
import ./offers
import ./people
import ./people { invited }
import ./poles
import ./poles { Wiring }
import ./requests
import ./supply
import ./village {
  application, apply, bazaar, connect, let_days_pass, look_up, mill, offer, offer_change,
  record_load, reopening_of, ridge, school, seen, set_up_village, stretch, wiring_of,
}

with scenarios

type LineChange = lower_output | weaken_wire | move_pole

// Each of these leaves room for 2,500 W at the mill at 9 am.
fn change_line(operator: TestClient, change: LineChange) -> scenarios.Call {
  was = wiring_of(operator, bazaar)
  match change {
    :lower_output => operator.new_call(Server.poles.set_output(Edit.of(10_000, 5_000)))
    :weaken_wire => operator.new_call(Server.poles.change(bazaar, Edit.of(was, Wiring {
      ..was,
      wire_watts: 2_500,
    })))
    :move_pole => operator.new_call(Server.poles.change(bazaar, Edit.of(was, Wiring {
      ..was,
      fed_from: ridge,
    })))
  }
}

test "if an offer races a change to the line that leaves it no room, just one of them is made" {
  change = each(LineChange.lower_output, :weaken_wire, :move_pole)
  play(() => {
    operator = set_up_village()
    _ = record_load(operator, ridge, 2_500, [9])
    id = apply(operator, mill, 2_501, [9])
    both = [
      operator.new_call(Server.offers.make(seen(operator, id), [9], 3, "")),
      change_line(operator, change),
    ]

    simulate(only: [], () => {
      replies = tasks.map_index(2, i => both[i].send())
      line = operator.send(Server.supply.stretches())
      expect line.all(it => it.overloaded_hours().is_empty())
      if replies[0].status() == 200 {
        expect replies[1].contains("Withdraw that offer first") and line[0].offered[9] == 2_501
      } else {
        expect replies[0].contains("That would overload") and replies[1].status() == 200
        expect line[0].offered[9] == 0
      }
    })
  })
}

test "if an acceptance races its deadline and a rival's offer, the power goes to only one of them" {
  lead = each(20ms, 2ms, 1ms, 0ms)
  play(() => {
    operator = set_up_village()
    (first, rival) = (apply(operator, mill, 3_000, [9]), apply(operator, mill, 3_000, [9]))
    offer(operator, first, [9], days: 1)
    shown = look_up(operator, first)
    :offered(open) = shown.status else panic("it has just been offered")
    both = [
      operator.new_call(Server.offers.accept(Seen.of(shown))),
      operator.new_call(Server.offers.make(seen(operator, rival), [9], 3, "")),
    ]

    // The job that expires offers has time to notice that the clock has moved.
    move_clock(24h - 5s)
    wait(Duration.from_ms(open.expires.ms() - checkpoint().at) - lead)
    simulate(only: [], () => {
      replies = tasks.map_index(2, i => both[i].send())
      wait(3s)
      history = operator.send(Server.requests.one(first)).history
      expect history.size == 3
      if replies[0].status() == 200 {
        expect history[2].status == :connected([9]) and history[2].at < open.expires
        expect replies[1].contains("That would overload")
          and stretch(operator, mill).load[9] == 3_000
      } else {
        expect replies[0].contains("This offer has expired")
        expect history[2].status == :closed(:expired) and history[2].at >= open.expires
        if replies[1].status() == 200 {
          expect stretch(operator, mill).load[9] == 3_000
        } else {
          expect replies[1].contains("That would overload") and stretch(operator, mill).load[9] == 0
        }
      }
    })
  })
}

test "if a request races the removal of its pole, just one of them happens" {
  play(() => {
    operator = set_up_village()
    both = [
      operator.new_call(Server.applying.apply(application(ridge, 100, [9]))),
      operator.new_call(Server.poles.remove(ridge, Seen.of(wiring_of(operator, ridge)))),
    ]

    simulate(only: [], () => {
      replies = tasks.map_index(2, i => both[i].send())
      poles_asked = operator.send(Server.requests.mine()).map(it => it.pole_name)
      if replies[0].status() == 200 {
        expect replies[1].contains("open requests") and poles_asked == ["Ridge"]
      } else {
        expect replies[0].contains("no longer on the line") and replies[1].status() == 200
        expect poles_asked.is_empty()
      }
    })
  })
}

test "if an offer races the disabling of its account, it's made whole or refused whole" {
  play(() => {
    (operator, (bo, bo_id)) = (set_up_village(), invited("bo"))
    id = apply(bo, mill, 500, [9])
    both = [
      operator.new_call(Server.offers.make(seen(operator, id), [9], 3, "")),
      operator.new_call(Server.people.set_disabled(bo_id, true)),
    ]

    simulate(only: [], () => {
      replies = tasks.map_index(2, i => both[i].send())
      is_made = replies[0].status() == 200
      expect replies[1].status() == 200 and (is_made or replies[0].contains("account is disabled"))
      expect stretch(operator, mill).load[9] == if is_made { 500 } else { 0 }
    })
  })
}

test "if accepting a change races a disconnection, just one of them happens" {
  play(() => {
    operator = set_up_village()
    huller = connect(operator, operator, mill, 3_000, [9])
    id = offer_change(operator, operator, huller, mill, 4_000, [9])
    both = [
      operator.new_call(Server.offers.accept(seen(operator, id))),
      operator.new_call(Server.connections.disconnect(seen(operator, huller), "Unpaid bills")),
    ]

    simulate(only: [], () => {
      replies = tasks.map_index(2, i => both[i].send())
      load = stretch(operator, mill).load[9]
      if replies[0].status() == 200 {
        expect replies[1].contains("replaced by a change") and load == 4_000
      } else {
        expect replies[0].contains("connection has ended")
          and replies[1].status() == 200
          and load == 0
      }
    })
  })
}

test "if two changes to a connection are asked for at once, just one of them is taken" {
  play(() => {
    operator = set_up_village()
    huller = connect(operator, operator, mill, 3_000, [9])
    both = [100, 200].map(watts => {
      operator.new_call(Server.applying.ask_for_change(huller, application(mill, watts, [9])))
    })

    simulate(only: [], () => {
      replies = tasks.map_index(2, i => both[i].send())
      expect replies.count(reply => reply.status() == 200) == 1
      expect replies.count(reply => reply.contains("already has a change")) == 1
    })
  })
}

test "if reopening races another reopening or a rival's offer, the power is held just once" {
  is_rival = each(false, true)
  play(() => {
    operator = set_up_village()
    (id, rival) = (apply(operator, mill, 3_000, [9]), apply(operator, mill, 3_000, [9]))
    offer(operator, id, [9], days: 1)
    let_days_pass(1)
    other = if is_rival {
      Server.offers.make(seen(operator, rival), [9], 3, "")
    } else {
      reopening_of(operator, id, days: 30)
    }

    both = [operator.new_call(reopening_of(operator, id)), operator.new_call(other)]

    simulate(only: [], () => {
      replies = tasks.map_index(2, i => both[i].send())
      refusal = if is_rival { "That would overload" } else { "has an open offer" }
      expect replies.count(reply => reply.status() == 200) == 1
      expect replies.count(reply => reply.contains(refusal)) == 1
      expect stretch(operator, mill).load[9] == 3_000
    })
  })
}

test "if reopening a change races a request for another, just one of them is left open" {
  play(() => {
    operator = set_up_village()
    huller = connect(operator, operator, mill, 3_000, [9])
    id = offer_change(operator, operator, huller, mill, 4_000, [9])
    let_days_pass(3)
    both = [
      operator.new_call(reopening_of(operator, id)),
      operator.new_call(Server.applying.ask_for_change(huller, application(mill, 100, [9]))),
    ]

    simulate(only: [], () => {
      replies = tasks.map_index(2, i => both[i].send())
      load = stretch(operator, mill).load[9]
      if replies[0].status() == 200 {
        expect replies[1].contains("already has a change") and load == 4_000
      } else {
        expect replies[0].contains("has another change") and replies[1].status() == 200
        expect load == 3_000
      }
    })
  })
}

test "if two connections that only fit alone are recorded at once, one is stopped for a question" {
  play(() => {
    operator = set_up_village()
    both = [mill, school].map(
      pole => operator.new_call(Server.connections.record(application(pole, 3_000, [9])))
    )
    _ = record_load(operator, bazaar, 1, [9])

    simulate(only: [], () => {
      replies = tasks.map_index(2, i => both[i].send())
      expect replies.count(reply => reply.status() == 200) == 1
      expect replies.count(reply => reply.contains(not_agreed)) == 1
      expect stretch(operator, bazaar).load[9] == 3_001
    })
  })
}
