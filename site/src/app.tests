import test_tabs { open_tab }

with test_tabs

test "the chosen betrothal begins, and outlasts a reload" {
  tab = open_tab("/")
  tab.type("Betrothal no.", "7")
  tab.click("Receive the envoy")
  tab.reload()
  expect tab.is_visible("Betrothal no. 7")
}

test "a betrothal needs a number from 1 to 9999" {
  tab = open_tab("/")
  expect not tab.is_disabled("Receive the envoy")
  tab.type("Betrothal no.", each("", "0", "10000", "seven"))
  expect tab.is_disabled("Receive the envoy")
}
