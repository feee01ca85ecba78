// How the page shows an offer's deadline. A scene begins on 1 March 2027 at 14:45, Nepal time.
import test_tabs { css, open_blank_tab }
import server/scenarios { wait }
import ./account { sign_in_by_form }
import ./main { play }
import ./village { apply, mill, offer, set_up_village }

with scenarios, test_tabs

// In Honolulu, that moment is on the day before.
test "every screen gives a deadline in Nepal's time, and says so, whatever the device's zone" {
  play(() => {
    operator = set_up_village()
    id = apply(operator, mill, 500, [9])
    offer(operator, id, [9], days: 30)
    tab = open_blank_tab()
    tab.set_time_zone(each("UTC", "Pacific/Honolulu"))
    tab.visit("/requests/{id}")
    sign_in_by_form(tab, "admin", "a-password")
    expect tab.has_text(css(".deadline"), "held until Mar 31, 2027, 2:45 PM, Nepal time")
    tab.visit("/")
    expect tab.has_text(css(".prompt"), "Answer by Mar 31, 2027, 2:45 PM, Nepal time.")
    tab.visit("/desk?tray=offered")
    expect tab.has_text(css("thead"), "Expires (Nepal time)")
    expect tab.has_text(css("tbody"), "Mar 31, 2027")
  })
}

test "a minute after an offer is made, all of its days are left" {
  days = each(2..=30)
  play(() => {
    operator = set_up_village()
    id = apply(operator, mill, 500, [9])
    offer(operator, id, [9], days: days)
    wait(1m)
    expect operator.open_tab("/requests/{id}").has_text(css(".deadline"), "(in {days} days)")
  })
}

test "the time left is rounded to the nearest day until the last, and keeps up with the clock" {
  (left, before, after) = each(
    (60h, "in 3 days", "in 2 days"),
    (36h, "in 2 days", "in 1 day"),
    (24h, "in 1 day", "in 23 hours"),
  )
  play(() => {
    operator = set_up_village()
    id = apply(operator, mill, 500, [9])
    offer(operator, id, [9], days: 3)
    wait(72h - left - 1m)
    tab = operator.open_tab("/requests/{id}")
    expect tab.has_text(css(".deadline"), "({before})")
    wait(2m)
    expect tab.has_text(css(".deadline"), "({after})")
  })
}
