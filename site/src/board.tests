import test_tabs { css, open_tab }

with test_tabs

test "the example's wafers are charted, but not the one that's struck out" {
  tab = open_tab("/")
  expect tab.count(css("[data-series=average] .dot")) == 60
  expect tab.count(css(".dot[data-entry='51']")) == 4
  expect tab.count(css(".dot[data-entry='52']")) == 0
  expect tab.texts(css(".band")) == ["Baseline 1", "Baseline 2"]

  // No line joins the two baselines.
  expect tab.count(css("[data-series=average] .join")) == 58
}
