import test_tabs { css, open_tab }

with test_tabs

test "the example drifts until it's cleaned, and then settles under new limits" {
  tab = open_tab("/")
  tab.click("Simulate a wafer")
  expect tab.has_text(css(".banner h2"), "on the latest wafer (#62 · Mar 1)")

  tab.click("Log maintenance")
  tab.click("Save")
  for _ in 0..10 { tab.click("Simulate a wafer") }
  tab.click("Set limits")
  tab.click("Accept limits")
  expect tab.texts(css(".banner h2")) == ["Only ordinary scatter"]
}
