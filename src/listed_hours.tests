// The hours that a request or a connection is listed with, on its holder's list and at the desk.
import test_tabs { css }
import server/scenarios { TestClient, kill, start }
import ../share/hours { between }
import ./account { joined }
import ./main { play }
import ./offers
import ./village { accept, apply, ask_for_change, disconnect, mill, offer, seen, set_up_village }

with scenarios, test_tabs

// Each is a status and its terms, as in "Connected: 3,000 W, 9 am–noon".
fn villagers_list(villager: TestClient) -> List<Text> {
  tab = villager.open_tab("/requests")
  (badges, terms) = (tab.texts(css("li a > .badge")), tab.texts(css(".words > span")))
  List.filled_by(badges.size, i => "{badges[i]}: {terms[i]}")
}

fn desk_hours(operator: TestClient, tray: Str) -> List<Text> {
  operator.open_tab("/desk?tray={tray}").texts(css("tbody tr > :nth-child(6)"))
}

// Returns the operator, Sita, and her huller, which asked for 9 am–1 pm and has 9 am–noon.
fn set_up_restricted_huller() -> (TestClient, TestClient, Text) {
  (operator, sita) = (set_up_village(), joined("sita"))
  id = apply(sita, mill, 3_000, between(9, 13))
  offer(operator, id, between(9, 12))
  accept(sita, id)
  (operator, sita, id)
}

test "a connection that was replaced is listed with the hours that it had" {
  play(() => {
    (operator, sita, id) = set_up_restricted_huller()
    change = ask_for_change(sita, id, mill, 3_000, between(9, 13))
    offer(operator, change, between(9, 13))
    accept(sita, change)
    expect villagers_list(sita) == ["Connected: 3,000 W, 9 am–1 pm", "Replaced: 3,000 W, 9 am–noon"]
    expect desk_hours(operator, "connected") == ["9 am–1 pm"]
    expect desk_hours(operator, "closed") == ["9 am–noon"]
  })
}

test "one that was disconnected is too, and its screen still says what was asked for" {
  play(() => {
    (operator, sita, id) = set_up_restricted_huller()
    disconnect(operator, id)
    kill()
    start([])
    expect villagers_list(sita) == ["Disconnected: 3,000 W, 9 am–noon"]
    expect desk_hours(operator, "closed") == ["9 am–noon"]
    tab = sita.open_tab("/requests/{id}")
    expect tab.texts(css(".facts dt"))[3] == "Asked for"
      and tab.texts(css(".facts dd"))[3] == "9 am–1 pm"
  })
}

test "a request that was turned down is listed with the hours that it asked for" {
  play(() => {
    (operator, sita) = (set_up_village(), joined("sita"))
    id = apply(sita, mill, 3_000, between(9, 13))
    operator.send(Server.offers.turn_down(seen(operator, id), "No"))
    expect villagers_list(sita) == ["Turned down: 3,000 W, 9 am–1 pm"]
    expect desk_hours(operator, "closed") == ["9 am–1 pm"]
  })
}
