import test_tabs
import server/scenarios
import ./main { play }
import ./people { invited }

test "a new neighborhood has no streets" with scenarios, test_tabs {
  play(() => {
    expect invited("ann").0.open_tab("/").is_visible("The board hasn't listed the streets yet.")
  })
}
