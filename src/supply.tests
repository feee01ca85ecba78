import test_tabs { css, open_tab }
import server/scenarios { anonymous }
import ./account { join_by_form }
import ./main { play }

test "a new server has only a turbine, which a visitor can't see" with scenarios, test_tabs {
  play(() => {
    expect anonymous().send(Server.supply.stretches()) fails e and e.kind is :signed_out
    tab = open_tab("/")
    join_by_form(tab, "sita")
    expect tab.texts(css("li")) == ["Turbine: 0 W"]
  })
}
