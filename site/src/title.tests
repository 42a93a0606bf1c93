import test_tabs { open_tab }
import ./steps { open_talks }

with test_tabs

test "the chosen betrothal begins, and outlasts a reload" {
  tab = open_talks(7)
  tab.reload()
  expect tab.is_visible("Betrothal no. 7")
}

test "a betrothal needs a number from 1 to 9999" {
  tab = open_tab("/")
  expect not tab.is_disabled("Receive the envoy")
  tab.type("Betrothal no.", each("", "0", "10000", "seven"))
  expect tab.is_disabled("Receive the envoy")
}
