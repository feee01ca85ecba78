// The question that an operator is asked before a pole's move overloads a wire.
import test_tabs { BrowserTab, css }
import server/scenarios { TestClient }
import ../share/stretches { turbine }
import ./main { play }
import ./village { mill, record_load, ridge, school, set_up_village, wiring_of }

with scenarios, test_tabs

fn begin_move(operator: TestClient, pole: Int, feed: Str) -> BrowserTab {
  tab = operator.open_tab("/line?pole={pole}")
  tab.click("Edit")
  tab.type("Fed from", feed)
  tab
}

// It's empty if nothing is being asked.
fn warning(tab: BrowserTab) -> Text { tab.texts(css("dialog.confirm p")).join(" ") }

test "a move that would overload a wire asks first, and the operator can go back or ahead" {
  play(() => {
    operator = set_up_village()
    _ = record_load(operator, ridge, 4_000, [18, 19])
    tab = begin_move(operator, ridge, "School")
    tab.click("Save")
    expect warning(tab)
      == "The wire to School has a limit of 3,000 W, and would carry 4,000 W in its busiest hour."
    (answer, feed) = each(("Go back", turbine), ("Move it", school))
    tab.click(answer)
    expect wiring_of(operator, ridge).fed_from == feed
  })
}

test "a move that reaches a wire's limit exactly asks nothing" {
  play(() => {
    operator = set_up_village()
    _ = record_load(operator, ridge, 4_000, [18, 19])
    tab = begin_move(operator, ridge, "Mill")
    tab.click("Save")
    expect warning(tab) == "" and wiring_of(operator, ridge).fed_from == mill
  })
}
