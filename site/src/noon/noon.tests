import test_tabs { css }
import ../helpers {
  NoneKept, circle_until_noon, hole, hop, laps_on, open_inga, open_lens, open_review, remark,
  route_of, tally, whole_morning, worked_morning,
}
import ../kept_page { KeptPages }
import ../rules/morning { Morning }
import ../rules/tree { grow }
import ../rules/tree_name { TreeName }

with test_tabs, KeptPages = NoneKept {}

test "at noon the last drink stays in view, and there are no more hops" {
  set_time_limit(120s)
  tab = open_inga()
  expect not tab.is_visible("See the noon map") and tab.is_visible("Circle left")
  hop(tab, route_of(worked_morning.hops), by: :click)
  expect tally(tab) == ["12:00", "187"] and remark(tab)[0] == "Round to the snail"
  expect tab.is_disabled(hole('A')) and not tab.is_visible("Circle left")
  expect tab.is_focused("See the noon map")
  tab.press("enter")
  expect tab.is_visible("1 premature, 2 excused")
}

test "the player's total is set between the rivals'" {
  tab = open_review(worked_morning)
  tree = grow(:inga, 1)
  totals = [rivals.baby_total(tree), 187, rivals.grandmother(tree).drunk()]
  expect tab.texts(css(".amount")) == totals.map(total => "{total} drops")
  expect tab.is_visible("A hungry morning")
  expect (tab.attribute(css(".player .bar"), "style") else "").contains(" 30%")
}

test "the review is headed by the rank that her total earns" {
  (morning, total, rank) = each(
    (whole_morning("ABCDEFGH".repeat(3) + "ABCDEF"), "441 drops", "Getting the hang of it"),
    (laps_on(:inga, 1), "524 drops", "A well-fed marmoset"),
    (laps_on(:inga, 2), "579 drops", "You know this tree by heart"),
  )
  tab = open_review(morning)
  expect tab.texts(css(".amount"))[1] == total and tab.texts(css("h2")) == [rank]
}

test "wasted returns are listed and mapped, and only the informed ones are premature" {
  tab = open_review(worked_morning)
  expect tab.is_visible("1 premature, 2 excused")
  expect tab.texts(css(".finding b")) == ["A", "A", "G"]
  expect tab.texts(css(".finding span")) == [
    "Premature at 7:00: 3 of 25 drops after 3 hops. You saw its rate at 6:30.",
    "Excused at 6:30: 2 of 25 drops after 2 hops. No earlier visit on this map had shown you its rate.",
    "Excused at 7:50: 10 of 23 drops after 2 hops. No earlier visit on this map had shown you its rate.",
  ]
  expect tab.texts(css("[data-hole='0'] text")) == ["2 wasted", "A", "+1 a hop"]
  expect tab.texts(css("[data-hole='6'] text")) == ["1 wasted", "G", "+5 a hop"]
  expect tab.texts(css(".caption.bad")) == ["2 wasted"]
  expect tab.count(css(".map .bead")) == 12 and tab.count(css("[data-hole='0'] .premature")) == 1
  expect tab.count(css("[data-hole='7'] .worthwhile")) == 4
  expect tab.attribute(css("[data-hole='6']"), "transform") == "translate(850 111)"
}

// G spills 14, 2 and then 25 * 5 - 23. H spills 14, 1, 1 and then 24 * 7 - 20.
test "neglected holes are listed with the worst first, and every spill is mapped" {
  tab = open_review(worked_morning)
  open_lens(tab, "Neglected holes")
  expect tab.is_visible("494 drops ran down the bark")
  expect tab.texts(css(".finding b")) == ["H", "G", "E", "D", "C", "F"]
  findings = tab.texts(css(".finding span"))
  expect findings[0] == "The hole below the berries spilled 164 drops. You drank 88 in 5 visits."
  expect findings[2] == "The hole below the cobweb spilled 95 drops. You never came."
  expect tab.texts(css(".caption"))
    == [5, 6, 23, 65, 95, 18, 118, 164].map(drops => "{drops} spilled")
  expect tab.count(css(".caption.bad")) == 6
  expect tab.attribute(css("[data-hole='7'] .puddle"), "r") == "24.8"
}

// A slips at an age of 3, and its next visit is last passed by at 12. B's rate is never learned,
// and G's last visit is only passed by while it holds the most in reach.
test "memory is mapped for each hole, and charted for the morning" {
  tab = open_review(worked_morning)
  open_lens(tab, "Memory")
  expect tab.is_visible("A visit stayed with you for about 2 hops")
  expect tab.is_visible("2 visits were put to the test, and 1 slipped.")
  expect tab.texts(css(".caption")) == ["2 hops"]
  expect tab.count(css(".map .ray")) == 2 and tab.count(css("[data-hole='0'] .ray.faded")) == 2
  expect tab.count(css(".share[height='100']")) == 2
  expect tab.count(css(".share.faded[height='50']")) == 10
}

test "a visit that never slipped lasted at least until its hole was half full" {
  tab = open_review(whole_morning("AHA"))
  open_lens(tab, "Memory")
  expect tab.is_visible("A visit stayed with you for at least 12 hops")
  expect tab.is_visible("1 visit was put to the test, and 0 slipped.")
  expect tab.texts(css(".caption")) == ["12+ hops"]
  expect tab.count(css("[data-hole='0'] .ray")) == 12 and tab.count(css(".map .ray.faded")) == 0
}

test "the tabs sum up the morning" {
  expect open_review(worked_morning).texts(css("[role=tab] strong"))[..3] == ["3", "6", "2 hops"]
}

test "a morning without a single drink still has a review" {
  set_time_limit(120s)
  tab = open_inga()
  circle_until_noon(tab, circling: '>')
  tab.click("See the noon map")
  expect tab.is_visible("You never came back too soon.")
  open_lens(tab, "Neglected holes")
  expect tab.count(css(".finding")) == 8
  open_lens(tab, "Memory")
  expect tab.is_visible("Your memory was never put to the test")
}

test "the largest tree is reviewed, and matching Grandmother earns the top rank" {
  set_time_limit(120s)
  played = rivals.grandmother(grow(:kapok, 5))
  tab = open_review(Morning { tree: TreeName { species: :kapok, seed: 5 }, hops: played.hops })
  expect tab.is_visible("Grandmother has met her match")
  expect tab.count(css(".site")) == 16 and tab.count(css(".map .bead")) == 60
}
