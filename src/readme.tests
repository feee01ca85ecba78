// Follows the example in README.md, a step at a time. If one has to change, change it there too.
import test_tabs { css, open_tab }
import server/scenarios { becomes_true, checkpoint }
import ./account { join_by_form, sign_in_by_form }
import ./main { play }
import ./readings { column, mails_to }

test "the example in README.md works as it's written" with scenarios, test_tabs {
  set_time_limit(2m)
  play(() => {
    desk = open_tab("/")
    sign_in_by_form(desk, "admin", "a-password")
    desk.click("Line")
    desk.click("Set output")
    desk.type("Output in watts", "10000")
    desk.click("Save")
    for (name, watts) in [("Bazaar", "6000"), ("Mill", "4000")] {
      desk.click("Add a pole")
      desk.type("Pole name", name)
      desk.type("Watts that its wire can carry", watts)
      desk.click("Add")
    }

    expect desk.is_visible("Turbine → Bazaar → Mill")

    desk.click("Desk")
    desk.click("Record a connection")
    desk.type("Short description", "Bazaar lights")
    desk.type("Pole", "Bazaar")
    desk.type("Power in watts", "4500")
    desk.click("Evening")
    desk.click("Record")
    expect desk.is_visible("The connection has been recorded.")

    phone = open_tab("/", browser: "phone")
    join_by_form(phone, "sita")
    phone.click("My requests")
    phone.click("Apply for power")
    phone.click("Mill")
    phone.click("Rice huller, 2,200 W")
    phone.type("Pole", "Mill")
    for hour in ["4 pm–5 pm", "5 pm–6 pm", "6 pm–7 pm"] { phone.click(hour) }
    expect phone.texts(css(".verdict p"))[..2]
      == ["8 of 10 hours fit: 9 am–5 pm.", "The wire to Bazaar blocks 5 pm–7 pm."]
    expect phone.texts(css(".tile small"))[17..19] == ["1,500", "1,500"]
    phone.click("Send request")

    since = checkpoint()
    desk.click("Desk")
    expect column(desk, 7) == ["8 of 10 hours"]
    desk.click("Rice huller")
    expect desk.texts(css("output")) == ["2,200 W, 9 am–5 pm"] and desk.value("Open for") == "7"
    desk.click("Send offer")
    expect becomes_true(20s, () => mails_to("sita", since).size == 1)

    expect becomes_true(15s, () => phone.is_visible("You have an offer"))
    expect phone.is_visible("Restricted hours. This doesn't include 5 pm–7 pm.")
    phone.click("Accept offer")
    expect phone.is_visible("Connected for these hours, every day")
    expect phone.texts(css(".connection .terms")) == ["2,200 W, 9 am–5 pm"]
  })
}
