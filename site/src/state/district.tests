import test_tabs { open_tab }
import ../looking { fleet }

with test_tabs

test "a reload keeps the town" {
  tab = open_tab("/")
  tab.click("All at eight")
  tab.reload()
  expect fleet(tab)[0] == "27"
}
