import test_tabs { open_tab }
import server/scenarios
import ./main { play }

test "a new directory tells a visitor that it's empty" with scenarios, test_tabs {
  play(() => { expect open_tab("/").is_visible("Nothing is listed yet") })
}
