import test_tabs { open_tab }
import server/scenarios { anonymous }
import ./account { sign_in_by_form }
import ./main { play }
import ./people { invited }

test "a new book has no styles, and a sign-out clears every tab" with scenarios, test_tabs {
  play(() => {
    (_, tab) = (invited("ann", :buyer), open_tab("/"))
    sign_in_by_form(tab, "ann", "a-password")
    expect tab.is_visible("No styles yet")
    open_tab("/").click("Sign out")
    expect tab.is_visible("Sign in") and not tab.is_visible("No styles yet")
    expect anonymous().send(Server.styles.list()) fails e and e.kind is :signed_out
  })
}
