import test_tabs { css }
import ../helpers { butterfly, open_inga, open_noon, play_until_noon, remark, tally }
import ../rules/tree { grow }

with test_tabs

test "at noon the last drink stays in view, and there are no more hops" {
  tab = open_inga()
  expect not tab.is_visible("See the noon map") and tab.is_visible("Circle left")
  play_until_noon(tab)
  expect tally(tab) == ["12:00", "187"] and remark(tab)[0] == "Round to the snail"
  expect tab.is_disabled(butterfly) and not tab.is_visible("Circle left")
  expect tab.is_focused("See the noon map")
}

test "the player's total is set between the rivals'" {
  tab = open_noon()
  tree = grow(:inga, 1)
  totals = [rivals.baby_total(tree), 187, rivals.grandmother(tree).drunk()]
  expect tab.texts(css(".amount")) == totals.map(total => "{total} drops")
  expect tab.is_visible("A hungry morning")
}

test "wasted returns are listed and mapped, and only the informed ones are premature" {
  tab = open_noon()
  expect tab.is_visible("1 premature, 2 excused")
  expect tab.texts(css(".finding b")) == ["A", "A", "G"]
  expect tab.texts(css(".finding span")) == [
    "Premature at 7:00: 3 of 25 drops after 3 hops. You saw its rate at 6:30.",
    "Excused at 6:30: 2 of 25 drops after 2 hops. You couldn't have known its rate.",
    "Excused at 7:50: 10 of 23 drops after 2 hops. You couldn't have known its rate.",
  ]
  expect tab.texts(css("[data-hole='0'] text")) == ["2 wasted", "A", "+1 a hop"]
  expect tab.texts(css("[data-hole='6'] text")) == ["1 wasted", "G", "+5 a hop"]
  expect tab.texts(css(".caption.bad")) == ["2 wasted"]
  expect tab.count(css(".map .bead")) == 12 and tab.count(css("[data-hole='0'] .premature")) == 1
  expect tab.count(css("[data-hole='7'] .worthwhile")) == 4
  expect tab.attribute(css("[data-hole='6']"), "transform") == "translate(850 111)"
}
