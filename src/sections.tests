import test_tabs
import server/scenarios
import ./account { joined }
import ./main { play }

test "a new neighborhood has no streets" with scenarios, test_tabs {
  play(() => {
    expect joined("ann").open_tab("/").is_visible("The board hasn't listed the streets yet.")
  })
}
