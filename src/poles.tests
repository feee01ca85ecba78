import test_tabs { css }
import server/scenarios { TestClient }
import ../share/stretches { turbine }
import ./account { joined, signed_in }
import ./main { play }
import ./village {
  add_pole, bazaar, mill, remove_pole, rewire, ridge, school, set_output, set_up_evening,
  set_up_village, stretch, wiring_of,
}
import ./supply

with scenarios

test "everyone sees the line that the operator entered" {
  play(() => {
    _ = set_up_village()
    shown = joined("sita").send(Server.supply.stretches())
    expect shown.map(it => "{it.name} {it.limit}")
      == ["Turbine 10000", "Bazaar 6000", "Mill 4000", "School 3000", "Ridge 5000"]
  })
}

test "a villager can't change the line" {
  play(() => {
    (_, sita) = (set_up_village(), joined("sita"))
    expect set_output(sita, 99_000) fails e and e.kind is :forbidden
    expect add_pole(sita, "Mine", turbine, 100) fails e and e.kind is :forbidden
    expect rewire(sita, mill, bazaar, 9_000) fails e and e.kind is :forbidden
    expect remove_pole(sita, mill) fails e and e.kind is :forbidden
  })
}

test "a pole moves with its branch, but not onto that branch" {
  play(() => {
    operator = set_up_village()
    expect rewire(operator, bazaar, each(bazaar, mill), 6_000) fails e
      and e.message == "A pole can't be fed by itself, or by one that it feeds."
    rewire(operator, bazaar, ridge, 6_000)
    expect stretch(operator, school).route == [school, bazaar, ridge, turbine]
  })
}

test "a new pole needs a name of its own, and a feed that's on the line" {
  play(() => {
    operator = set_up_village()
    expect add_pole(operator, each(" MILL", "turbine"), ridge, 100) fails e and e.field == "name"
    expect add_pole(operator, "Temple", each(-1, 5, 99), 100) fails e and e.field == "fed_from"
  })
}

test "only the end of a branch is removed, and its id is never used again" {
  play(() => {
    operator = set_up_village()
    expect remove_pole(operator, bazaar) fails e
      and e.message == "Bazaar feeds Mill. Move or remove that pole first."
    remove_pole(operator, ridge)
    expect add_pole(operator, "Temple", turbine, 100) == 5
  })
}

test "an operator whose screen is behind doesn't undo another's change" {
  play(() => {
    operator = set_up_village()
    was = wiring_of(operator, mill)
    rewire(operator, mill, bazaar, 2_000)
    renaming = Server.poles.change(mill, Edit.of(was, Wiring { ..was, name: "Old mill" }))
    expect operator.send(renaming) fails e and e.code == "changed_elsewhere"
    expect operator.send(Server.poles.remove(mill, Seen.of(was))) fails e
      and e.code == "changed_elsewhere"
    expect operator.send(Server.poles.set_output(Edit.of(8_000, 9_000))) fails e
      and e.code == "changed_elsewhere"
  })
}

// ## Through the page

test "an operator enters a new line, pole after pole, and corrects it" with test_tabs {
  play(() => {
    tab = signed_in("admin").open_tab("/line")
    tab.click("Set output")
    tab.type("Output in watts", "9000")
    tab.click("Save")
    for (name, watts) in [("Bazaar", "6000"), ("Mill", "4000")] {
      tab.click("Add a pole")
      tab.type("Pole name", name)
      tab.type("Watts that its wire can carry", watts)
      tab.click("Add")
    }

    expect tab.is_visible("Turbine → Bazaar → Mill") and tab.texts(css(".stats dd"))[0] == "4,000 W"
    tab.click("Edit")
    tab.type("Fed from", "Turbine")
    tab.type("Watts that its wire can carry", "0")
    tab.click("Save")
    expect tab.is_visible("Enter a whole number of watts, from 1 to 1,000,000.")
    tab.type("Watts that its wire can carry", "2500")
    tab.click("Save")
    expect tab.is_visible("Turbine → Mill") and tab.texts(css(".stats dd"))[0] == "2,500 W"

    tab.click("Remove")
    tab.click("Remove pole")
    expect tab.is_visible("Feeds 1 pole") and tab.texts(css(".stats dd"))[0] == "9,000 W"
  })
}

test "a villager sees how full each wire is, and has no tools" with test_tabs {
  play(() => {
    tab = set_up_evening().1.open_tab("/line")
    expect tab.texts(css("[role=treeitem]"))
      == ["Turbine 50%", "Bazaar 33%", "Mill 50%", "School 50%", "Ridge 60%"]
    tab.click(css("[role=treeitem]", showing: "Bazaar"))
    expect tab.texts(css(".stats dd"))[..6]
      == ["6,000 W", "2,000 W", "7 pm–8 pm", "4,000 W", "On this wire alone", "2,000 W"]
    expect not tab.is_visible("Add a pole") and not tab.is_visible("Edit")
  })
}

test "an operator is warned before lowering the output, and told of an offer in the way"
    with test_tabs {
  play(() => {
    tab = set_up_evening().0.open_tab("/line")
    tab.click("Set output")
    tab.type("Output in watts", "4999")
    expect tab.is_visible("That's less than the 5,000 W that's promised at the busiest hour.")
    tab.click("Save")
    expect tab.has_text(css("dialog"), "An open offer to sita would then overload the turbine")
  })
}

test "the far end of a long line can still be read" with test_tabs {
  play(() => {
    operator = set_up_village()
    var end = ridge
    for i in 1..=20 { end = add_pole(operator, "Far {i}", end, 900) }
    tab = operator.open_tab("/line?pole={end}")
    expect tab.is_visible("Turbine → 19 poles → Far 19 → Far 20")
    expect not tab.overflows_horizontally(css(".poles"))
  })
}
