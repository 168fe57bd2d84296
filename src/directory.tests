import test_tabs { open_tab }
import server/scenarios
import ./main { play }

test "a new parish's directory is empty, and needs no account" with scenarios, test_tabs {
  play(() => {
    expect open_tab("/").is_visible("Nothing has been listed yet.")
  })
}
