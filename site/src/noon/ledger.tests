import test_tabs { css }
import ../helpers { open_noon }

with test_tabs

test "the table gives each hole's figures, and can be sorted" {
  tab = open_noon()
  expect tab.texts(css("tbody tr > *"))[..5] == ["A, below the butterfly", "1", "25", "27", "5"]
  tab.click("Spilled")
  tab.click("Spilled")
  expect tab.texts(css("tbody tr > *"))[..5] == ["H, below the berries", "7", "20", "88", "164"]
}

// B has 9 drops at dawn and 16 at hop 7. It's full again at hop 30, and spills for the last 6.
test "a hole's chart rises, drops at a drink, and marks the spill" {
  tab = open_noon()
  chart = "[aria-label='Sap in hole B']"
  expect tab.count(css("{chart} .filling")) == 2
  expect tab.count(css("{chart} [d='M0 0V9L7.00 16H7V0z']")) == 1
  expect tab.count(css("{chart} [d='M7 0V0L30.00 23H36V0z']")) == 1
  expect tab.attribute(css("{chart} .spill"), "x") == "30"
  expect tab.attribute(css("{chart} .spill"), "width") == "6"
  expect (tab.attribute(css("{chart} > g:last-child"), "transform") else "").starts_with(
    "translate(105 -20.8"
  )
}
