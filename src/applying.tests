import server/scenarios { TestClient, kill, start }
import ../share/stretches { turbine }
import ./account { joined }
import ./main { play }
import ./poles { remove_pole }
import ./requests
import ./village { application, apply, look_up, mill, ridge, set_up_village }

with scenarios

pub fn change_watts(villager: TestClient, id: Str, watts: Int) {
  was = look_up(villager, id).application
  _ = villager.send(Server.applying.change(id, Edit.of(was, Application { ..was, watts })))
}

test "a villager applies, changes their request and cancels it" {
  play(() => {
    (_, sita) = (set_up_village(), joined("sita"))
    id = apply(sita, mill, 3_000, [11, 9, 10, 9])
    change_watts(sita, id, 2_500)
    expect look_up(sita, id).application == application(mill, 2_500, [9, 10, 11])

    sita.send(Server.applying.cancel(id))
    expect change_watts(sita, id, 100) fails e and e.message == "This request was canceled."
    expect sita.send(Server.requests.one(id)).history.map(it => it.deed.name)
      == ["applied", "changed", "closed"]
  })
}

test "a request needs a pole that's on the line, and real hours" {
  play(() => {
    (_, sita) = (set_up_village(), joined("sita"))
    expect apply(sita, each(turbine, 99), 100, [6]) fails e and e.field == "pole"
    expect apply(sita, mill, 100, []) fails e and e.field == "hours"
    expect apply(sita, mill, 100, [6, 24]) fails e and e.field == "hours"
  })
}

test "another villager can't see a request, and even an operator can't change or cancel it" {
  play(() => {
    (operator, sita, hari) = (set_up_village(), joined("sita"), joined("hari"))
    id = apply(sita, mill, 100, [6])
    expect hari.send(Server.requests.mine()).is_empty()
    expect look_up(hari, id) fails e and e.kind is :not_found
    expect hari.send(Server.applying.cancel(id)) fails e and e.kind is :not_found
    expect change_watts(operator, id, 50) fails e and e.kind is :forbidden
    expect operator.send(Server.applying.cancel(id)) fails e and e.kind is :forbidden
  })
}

test "a villager has at most five requests waiting" {
  play(() => {
    (_, sita) = (set_up_village(), joined("sita"))
    ids = List.filled_by(5, _ => apply(sita, mill, 100, [6]))
    expect apply(sita, mill, 100, [6]) fails e and e.message.contains("5 requests waiting")
    _ = apply(joined("hari"), mill, 100, [6])
    sita.send(Server.applying.cancel(ids[0]))
    _ = apply(sita, mill, 100, [6])
  })
}

test "a request is made once, even if it's sent again after the server is killed" {
  play(() => {
    (_, sita) = (set_up_village(), joined("sita"))
    same_call = sita.with_header("idempotency-key", "k1")
    id = apply(same_call, mill, 100, [6])
    kill()
    start([])
    expect apply(same_call, mill, 100, [6]) == id
    expect sita.send(Server.requests.mine()).size == 1
  })
}

test "a pole isn't removed until its requests are closed" {
  play(() => {
    (operator, sita) = (set_up_village(), joined("sita"))
    id = apply(sita, ridge, 100, [6])
    expect remove_pole(operator, ridge) fails e and e.message.contains("open requests")
    sita.send(Server.applying.cancel(id))
    remove_pole(operator, ridge)
    expect sita.send(Server.requests.mine())[0].pole_name == "A pole that was removed"
  })
}
