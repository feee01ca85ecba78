// A span of hours, such as "6 pm–8 pm", stays on one line.
import test_tabs { css }
import server/scenarios
import ./main { play }
import ./village {
  apply, ask_for_change, connect, let_days_pass, mill, offer, record_load, ridge, school,
  set_up_village,
}

with scenarios, test_tabs

fn count_spans(text: Str) -> Int {
  ["am–", "pm–", "noon–", "midnight–"].sum(start => text.split_text(start).size - 1)
}

test "no screen breaks a span of hours across lines on a phone" {
  set_time_limit(2m)
  play(() => {
    (operator, hours) = (set_up_village(), [1, 3, 5, 9, 11, 14, 18, 19, 23])
    _ = record_load(operator, ridge, 5_001, hours[..5])
    (offered, waiting) = (apply(operator, mill, 500, hours), apply(operator, ridge, 500, hours))
    offer(operator, offered, hours[3..])
    expired = apply(operator, mill, 500, hours)
    offer(operator, expired, hours, days: 1)
    let_days_pass(1)
    changed = ask_for_change(
      operator,
      connect(operator, operator, school, 100, hours[5..]),
      school,
      200,
      [20],
    )
    tab = operator.open_tab("/")
    for address in [
      "/",
      "/line",
      "/desk",
      "/requests",
      "/requests/{offered}",
      "/requests/{waiting}",
      "/requests/{changed}",
      "/requests/{expired}",
    ] {
      tab.visit(address)
      for width in [320, 360, 390] {
        tab.resize(width, 800)
        expect tab.count(css(".hour-span")) == count_spans(tab.texts(css("main"))[0])

        // Two lines of the smallest type are taller than this, and one of the largest isn't.
        expect tab.bounding_boxes(css(".hour-span")).all(box => box.height < 30.0)
      }
    }
  })
}
