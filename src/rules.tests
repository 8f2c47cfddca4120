import test_tabs
import server/scenarios { anonymous }
import ./account { joined }
import ./main { play }

with scenarios

test "a new server has no rules, and a visitor can't list them" with test_tabs {
  play(() => {
    expect joined("ann").open_tab("/").is_visible("No rules yet")
    expect anonymous().send(Server.rules.list()) fails e and e.kind is :signed_out
  })
}
