import test_tabs { css, open_tab }

with test_tabs

test "the example's wafers are charted, but not the one that's struck out" {
  tab = open_tab("/")
  expect tab.count(css("[data-series=average] .dot")) == 60
  expect tab.count(css(".dot[data-entry='51']")) == 4
  expect tab.count(css(".dot[data-entry='52']")) == 0
  expect tab.texts(css(".band")) == ["Baseline 1", "Baseline 2"]

  // No line joins the two baselines.
  expect tab.count(css("[data-series=average] .join")) == 58
}

test "the charts can show fewer wafers, and slide back to earlier ones" {
  tab = open_tab("/")
  tab.click("30")
  expect tab.count(css(".column")) == 30 and tab.count(css(".pin")) == 2
  tab.type("Move through time", "30")
  expect tab.texts(css(".read-out")) == ["#30 · Jan 14"]
  expect tab.texts(css(".band")) == ["Baseline 1"] and tab.count(css(".pin")) == 0
}
