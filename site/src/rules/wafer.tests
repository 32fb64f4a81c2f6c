test "a wafer's figures come from all five spots" {
  wafer = Wafer { center: 102, top: 99.5, right: 100, bottom: 100.25, left: 98.4 }
  expect wafer.average() == 100.03
  expect wafer.spread() == 3.6
  expect wafer.edge() == 99.54
}

test "readings are read in the order center, top, right, bottom, left" {
  expect Wafer.read(["1", " 2.5 ", "3", "4", "5.25"])
    == Wafer { center: 1, top: 2.5, right: 3, bottom: 4, left: 5.25 }
  expect Wafer.read(["1", "2", "3", "4"]) is none
}

test "only a positive number with at most two places is a thickness" {
  expect read_thickness(each("", "abc", "0", "-3", "1.234", "100000.01", "1,5")) is none
}

test "a misplaced decimal point is noticed, but an uneven film isn't" {
  uneven = Wafer { center: 120, top: 100, right: 99, bottom: 101, left: 80 }
  expect uneven.likely_typo() is none
  expect Wafer { ..uneven, right: 990 }.likely_typo() == Spot.right
  expect Wafer { ..uneven, top: 10 }.likely_typo() == Spot.top
}
