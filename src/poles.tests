import server/scenarios { TestClient }
import ../share/stretches { turbine }
import ./account { joined }
import ./main { play }
import ./village {
  add_pole, bazaar, mill, rewire, ridge, school, set_output, set_up_village, stretch, wiring_of,
}
import ./supply

with scenarios

pub fn remove_pole(operator: TestClient, id: Int) {
  operator.send(Server.poles.remove(id, Seen.of(wiring_of(operator, id))))
}

test "everyone sees the line that the operator entered" {
  play(() => {
    _ = set_up_village()
    shown = joined("sita").send(Server.supply.stretches())
    expect shown.map(it => "{it.name} {it.limit}")
      == ["Turbine 10000", "Bazaar 6000", "Mill 4000", "School 3000", "Ridge 5000"]
  })
}

test "a villager can't change the line" {
  play(() => {
    (_, sita) = (set_up_village(), joined("sita"))
    expect set_output(sita, 99_000) fails e and e.kind is :forbidden
    expect add_pole(sita, "Mine", turbine, 100) fails e and e.kind is :forbidden
    expect rewire(sita, mill, bazaar, 9_000) fails e and e.kind is :forbidden
    expect remove_pole(sita, mill) fails e and e.kind is :forbidden
  })
}

test "a pole moves with its branch, but not onto that branch" {
  play(() => {
    operator = set_up_village()
    expect rewire(operator, bazaar, each(bazaar, mill), 6_000) fails e
      and e.message == "A pole can't be fed by itself, or by one that it feeds."
    rewire(operator, bazaar, ridge, 6_000)
    expect stretch(operator, school).route == [school, bazaar, ridge, turbine]
  })
}

test "a new pole needs a name of its own, and a feed that's on the line" {
  play(() => {
    operator = set_up_village()
    expect add_pole(operator, each(" MILL", "turbine"), ridge, 100) fails e and e.field == "name"
    expect add_pole(operator, "Temple", each(-1, 5, 99), 100) fails e and e.field == "fed_from"
  })
}

test "only the end of a branch is removed, and its id is never used again" {
  play(() => {
    operator = set_up_village()
    expect remove_pole(operator, bazaar) fails e
      and e.message == "Bazaar feeds Mill. Move or remove that pole first."
    remove_pole(operator, ridge)
    expect add_pole(operator, "Temple", turbine, 100) == 5
  })
}

test "an operator whose screen is behind doesn't undo another's change" {
  play(() => {
    operator = set_up_village()
    was = wiring_of(operator, mill)
    rewire(operator, mill, bazaar, 2_000)
    renaming = Server.poles.change(mill, Edit.of(was, Wiring { ..was, name: "Old mill" }))
    expect operator.send(renaming) fails e and e.code == "changed_elsewhere"
    expect operator.send(Server.poles.remove(mill, Seen.of(was))) fails e
      and e.code == "changed_elsewhere"
    expect operator.send(Server.poles.set_output(Edit.of(8_000, 9_000))) fails e
      and e.code == "changed_elsewhere"
  })
}
