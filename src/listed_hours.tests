// The hours that a request or a connection is listed with, on its holder's list and at the desk.
import test_tabs { css }
import server/scenarios { TestClient, kill, start }
import ../share/hours { between, hours_text }
import ./account { joined }
import ./main { play }
import ./people { id_of }
import ./readings { column }
import ./village {
  accept, apply, ask_for_change, assign, decline, disconnect, let_days_pass, mill, offer,
  record_load, reopen, set_up_offer, set_up_village, turn_down, withdraw,
}

with scenarios, test_tabs

// Each is a status and its terms, as in "Connected: 3,000 W, 9 am–noon".
fn villagers_list(villager: TestClient) -> List<Text> {
  tab = villager.open_tab("/requests")
  (badges, terms) = (tab.texts(css("li a > .badge")), tab.texts(css(".words > span")))
  List.filled_by(badges.size, i => "{badges[i]}: {terms[i]}")
}

fn desk_terms(operator: TestClient, tray: Str) -> List<Text> {
  tab = operator.open_tab("/desk?tray={tray}")
  (watts, hours) = (column(tab, 5), column(tab, 6))
  List.filled_by(watts.size, i => "{watts[i]}, {hours[i]}")
}

test "a connection that was replaced is listed with the hours that it had" {
  play(() => {
    (operator, sita, id) = set_up_offer()
    accept(sita, id)
    change = ask_for_change(sita, id, mill, 3_000, between(9, 13))
    offer(operator, change, between(9, 13))
    accept(sita, change)
    expect villagers_list(sita) == ["Connected: 3,000 W, 9 am–1 pm", "Replaced: 3,000 W, 9 am–noon"]
    expect desk_terms(operator, "connected") == ["3,000 W, 9 am–1 pm"]
    expect desk_terms(operator, "closed") == ["3,000 W, 9 am–noon"]
  })
}

test "one that was disconnected is too, and its screen still says what was asked for" {
  play(() => {
    (operator, sita, id) = set_up_offer()
    accept(sita, id)
    disconnect(operator, id)
    kill()
    start([])
    expect villagers_list(sita) == ["Disconnected: 3,000 W, 9 am–noon"]
    expect desk_terms(operator, "closed") == ["3,000 W, 9 am–noon"]
    tab = sita.open_tab("/requests/{id}")
    expect tab.texts(css(".facts dt"))[3] == "Asked for"
      and tab.texts(css(".facts dd"))[3] == "9 am–1 pm"
  })
}

test "a request that was turned down is listed with the hours that it asked for" {
  play(() => {
    (operator, sita) = (set_up_village(), joined("sita"))
    id = apply(sita, mill, 3_000, between(9, 13))
    turn_down(operator, id)
    expect villagers_list(sita) == ["Turned down: 3,000 W, 9 am–1 pm"]
    expect desk_terms(operator, "closed") == ["3,000 W, 9 am–1 pm"]
  })
}

type Until = Int where 10 <= it <= 13
type Answer = accept | accept_once_reopened | decline

// Each request is for 9 am–1 pm. An offer that ends at `withdrawn` may come before the last one.
data Round { withdrawn: Until?, offered: Until, answer: Answer }

// Each round is a change to the connection, or a new request while there's none.
test "however a connection began and ended, it's listed with the hours that were connected" (
  recorded: Until?,
  rounds: [Round; 3],
  is_disconnected: Bool,
) {
  set_time_limit(2m)
  play(() => {
    (operator, sita, asked) = (set_up_village(), joined("sita"), between(9, 13))
    var connection: Text? = none
    var expected = List<(Int, Text)>()  // The watts tell the rows apart.
    if recorded is some(until) {
      id = record_load(operator, mill, 100, between(9, until))
      assign(operator, id, id_of(operator, "sita"))
      connection = id
      expected.push((100, hours_text(between(9, until))))
    }

    for i, round in rounds {
      watts = 200 + i
      id = match connection {
        some(replaces) => ask_for_change(sita, replaces, mill, watts, asked)
        none => apply(sita, mill, watts, asked)
      }

      if round.withdrawn is some(until) {
        offer(operator, id, between(9, until))
        withdraw(operator, id)
      }

      offer(operator, id, between(9, round.offered), days: 1)
      if round.answer is :decline {
        decline(sita, id)
        expected.push((watts, hours_text(asked)))
        continue
      }

      if round.answer is :accept_once_reopened {
        let_days_pass(1)
        reopen(operator, id)
      }

      accept(sita, id)
      connection = id
      expected.push((watts, hours_text(between(9, round.offered))))
    }

    if is_disconnected and connection is some(id) { disconnect(operator, id) }
    terms = expected.map(((watts, hours)) => "{watts} W, {hours}")
    expect sita.open_tab("/requests").texts(css(".words > span")).sorted() == terms
    expect (desk_terms(operator, "connected") + desk_terms(operator, "closed")).sorted() == terms
  })
}
