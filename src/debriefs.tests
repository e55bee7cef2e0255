import test_tabs { open_tab }
import server/scenarios { anonymous }
import ./account { sign_in_by_form }
import ./main { play }
import ./people { invited }

test "a new brigade has no debriefs, and a visitor can't ask for them" with scenarios, test_tabs {
  play(() => {
    (_, tab) = (invited("ann"), open_tab("/"))
    sign_in_by_form(tab, "ann", "a-password")
    expect tab.is_visible("No debriefs yet")
    expect anonymous().send(Server.debriefs.list()) fails e and e.kind is :signed_out
  })
}
