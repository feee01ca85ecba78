import server/scenarios { TestClient }
import ../share/hours { unbroken }
import ../share/stretches { turbine }
import ./account { joined }
import ./main { play }
import ./village {
  accept, apply, bazaar, connect, disconnect, mill, offer, record_load, rewire, ridge, school,
  set_output, set_up_village, stretch, withdraw,
}

with scenarios

test "only an operator disconnects, which frees the power" {
  play(() => {
    (operator, sita) = (set_up_village(), joined("sita"))
    id = connect(operator, sita, mill, 3_000, [18])
    expect disconnect(sita, id) fails e and e.kind is :forbidden
    disconnect(operator, id)
    expect stretch(sita, mill).load[18] == 0
    expect disconnect(operator, id) fails e and e.message == "This connection has ended."
  })
}

test "the output may fall below what's connected, and then nothing is offered in those hours" {
  play(() => {
    (operator, sita) = (set_up_village(), joined("sita"))
    _ = record_load(operator, ridge, 4_000, [18, 19])
    set_output(operator, 3_000)
    expect stretch(sita, turbine).overloaded_hours() == [18, 19]
    id = apply(sita, mill, 1, [17, 18])
    expect offer(operator, id, [17, 18]) fails e
      and e.message.contains("turbine. It has 0 W to spare")
    offer(operator, id, [17])
    accept(sita, id)
  })
}

test "the line can't be changed so that an open offer would overload it" {
  play(() => {
    (operator, sita) = (set_up_village(), joined("sita"))
    _ = record_load(operator, ridge, 2_500, [18])
    id = apply(sita, mill, 3_000, [18])
    offer(operator, id, [18])

    expect set_output(operator, 5_499) fails e
      and e.message
        == "An open offer to sita would then overload the turbine at {unbroken("6 pm–7 pm")}. Withdraw that offer first."
    expect rewire(operator, bazaar, turbine, 2_999) fails e and e.message.contains("wire to Bazaar")
    expect rewire(operator, mill, ridge, 4_000) fails e and e.message.contains("wire to Ridge")
    expect rewire(operator, ridge, mill, 5_000) fails e and e.message.contains("wire to Mill")
    set_output(operator, 5_500)
    rewire(operator, school, bazaar, 1)

    withdraw(operator, id)
    set_output(operator, 0)
  })
}
