// How the page shows an offer's deadline. A scene begins on 1 March 2027 at 14:45, Nepal time.
import test_tabs { css, open_blank_tab }
import server/scenarios
import ./account { sign_in_by_form }
import ./main { play }
import ./village { apply, mill, offer, set_up_village }

with scenarios, test_tabs

// In Honolulu, that moment is on the day before.
test "every screen gives a deadline in Nepal's time, and says so, whatever the device's zone" {
  play(() => {
    operator = set_up_village()
    id = apply(operator, mill, 500, [9])
    offer(operator, id, [9], days: 30)
    tab = open_blank_tab()
    tab.set_time_zone(each("UTC", "Pacific/Honolulu"))
    tab.visit("/requests/{id}")
    sign_in_by_form(tab, "admin", "a-password")
    expect tab.has_text(css(".deadline"), "held until Mar 31, 2027, 2:45 PM, Nepal time")
    tab.visit("/")
    expect tab.has_text(css(".prompt"), "Answer by Mar 31, 2027, 2:45 PM, Nepal time.")
    tab.visit("/desk?tray=offered")
    expect tab.has_text(css("thead"), "Expires (Nepal time)")
    expect tab.has_text(css("tbody"), "Mar 31, 2027")
  })
}
