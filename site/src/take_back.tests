import test_tabs { css, open_tab, wait }
import ./helpers {
  NoneKept, circle_until_noon, climb, come_near_noon, diary_rows, expect_nothing_to_take_back, hole,
  hop, in_reach, laps_on, open_entry, open_inga, open_lens, open_quiet_tab, open_saved, open_tree,
  press_each, remark, route_of, taken_back, tally,
}
import ./kept_page { KeptPages }
import ./rules/round { Hop }

with test_tabs, KeptPages = NoneKept {}

test "the button or U takes back the latest hop, once" {
  set_time_limit(120s)
  tab = open_inga(route: "BAG")
  expect tally(tab) == ["6:30", "56"]
  if each(true, false) { tab.click("Take back") } else { tab.press("u") }
  expect tally(tab) == ["6:20", "33"] and tab.is_visible("34 hops to noon")
  expect tab.is_disabled(hole('A')) and in_reach(tab) == "BGH".bytes
  wait(1m)
  expect remark(tab) == taken_back
  expect_nothing_to_take_back(tab)
  hop(tab, "H")
  expect tally(tab) == ["6:30", "53"] and remark(tab)[0] == "20 of 20 drops"
  expect_nothing_to_take_back(tab)
}

test "the sap goes back too" {
  tab = open_inga(route: "BC")
  expect tally(tab) == ["6:20", "19"]
  tab.click("Take back")
  hop(tab, "A")
  expect remark(tab)[0] == "23 of 25 drops"
  hop(tab, "B")
  expect remark(tab) == ["2 of 23 drops", "That took 2 hops, so it gains 1 drop a hop."]
  expect tally(tab)[1] == "35" and tab.is_visible("33 hops to noon")
}

test "the hole that she drank from is as if she had never come" {
  tab = open_inga(route: "BC")
  tab.click("Take back")
  hop(tab, "C")
  expect remark(tab) == ["9 of 20 drops", "A first taste. Come back to learn how fast it refills."]
}

test "there's nothing to take back at dawn, and taking back the first hop spends it" {
  tab = open_inga()
  expect_nothing_to_take_back(tab)
  hop(tab, "A")
  expect tally(tab) == ["6:10", "22"]
  tab.click("Take back")
  expect tally(tab) == ["6:00", "0"] and tab.is_visible("36 hops to noon")
  tab.reload()
  expect remark(tab) == taken_back
  hop(tab, "B")
  expect tally(tab) == ["6:10", "10"]
  expect_nothing_to_take_back(tab)
}

test "it stays taken back after a reload and in a new tab, but a new morning has its own" {
  first = open_inga(route: "BAG")
  first.click("Take back")
  first.reload()
  second = open_tab("/")
  for tab in [first, second] {
    expect tally(tab) == ["6:20", "33"] and tab.is_disabled(hole('A')) and remark(tab) == taken_back
    expect_nothing_to_take_back(tab)
  }

  afresh = each(first, second)
  climb(afresh, "Inga", "1")
  hop(afresh, "B")
  afresh.click("Take back")
  expect tally(afresh) == ["6:00", "0"] and remark(afresh) == taken_back
}

test "the diary and the replay have just the hops that stand" {
  set_time_limit(120s)
  tab = open_inga(route: "ABCDEFGHAB")
  hop(tab, "<")
  tab.click("Take back")
  expect tab.is_disabled(hole('B')) and tally(tab)[0] == "7:40"
  hop(tab, "CDEFGH" + "ABCDEFGH".repeat(2) + "ABCD")
  tab.click("Diary")
  expect diary_rows(tab) == ["Inga 1 | Mar 1, 2027 | 524 | 53 | 9 | 7 hops"]
  open_entry(tab, "Inga 1")
  open_lens(tab, "Replay")
  expect tab.attribute("Hop", "max") == "36"
  for made, letter in "ABCDEFGH".repeat(5).bytes[..36] {
    tab.type("Hop", "{made + 1}")
    expect tab.has_text(css(".leaf p"), " at {Char(letter)}, ")
  }
}

test "a hole whose only visit was taken back is one that she never came to" {
  set_time_limit(120s)
  tab = open_inga(route: "H")
  tab.click("Take back")
  circle_until_noon(tab)
  tab.click("See the noon map")
  open_lens(tab, "Neglected holes")
  findings = tab.texts(css(".finding span"))
  expect findings.size == 8
  expect findings[0] == "The hole below the berries spilled 252 drops. You never came."
}

test "U does nothing, and isn't spent, while the diary, the help or the chooser is open" {
  tab = open_inga(route: "B")
  tab.press(each("d", "?", "t"))
  tab.press("u")
  expect tab.count(css("dialog")) == 1
  tab.press("escape")
  expect tally(tab) == ["6:10", "10"]
  tab.press("u")
  expect tally(tab) == ["6:00", "0"]
}

test "it does nothing, and isn't spent, while she's in the air" {
  set_time_limit(120s)
  tab = open_inga(route: "B")
  tab.set_reduced_motion(each(false, true))
  tab.press_in(hole('A'), "enter")
  wait(each(0ms, 200ms))
  tab.click("Take back")
  tab.key_down("u")
  wait(1s)

  // Nor does a key that's still held when she lands.
  tab.key_repeat("u")
  tab.key_up("u")
  expect tally(tab) == ["6:20", "33"]
  tab.press("u")
  expect tally(tab) == ["6:10", "10"] and tab.is_disabled(hole('B'))
}

test "at noon there's no button, and U does nothing" {
  tab = open_quiet_tab()
  come_near_noon(tab, laps_on(:inga, 1))
  expect tab.is_enabled("Take back")
  hop(tab, "D")
  tab.press("u")
  expect not tab.is_visible("Take back") and tally(tab) == ["12:00", "524"]
  tab.click("See the noon map")
  tab.press("u")
  expect tab.texts(css(".amount"))[1] == "524 drops"
}

test "the last hop but one of the longest morning can be taken back, and it's entered once" {
  set_time_limit(120s)
  tab = open_quiet_tab()
  finished = laps_on(:kapok, 99_999)
  come_near_noon(tab, finished)
  tab.click("Take back")
  expect tally(tab)[0] == "11:48" and tab.is_visible("2 hops to noon")
  hop(tab, route_of(finished.hops[58..]), tree: finished.tree)
  tab.click("Diary")
  expect diary_rows(tab).size == 1 and diary_rows(tab)[0].contains(" | 1,761 | ")
}

// The second has a hop that can't be made, so its latest is the one before that.
test "a morning that was saved before there was a button has its own hop to take back" {
  made = `{"to_hole":1},{"to_hole":0},{"to_hole":6}` + each("", `,{"to_hole":99}`)
  tab = open_saved(`{"tree":{"species":"inga","seed":1},"hops":[` + made + "]}")
  expect tally(tab) == ["6:30", "56"]
  tab.click("Take back")
  expect tally(tab) == ["6:20", "33"]
}

test "the keys still work once the button that had the focus is disabled" {
  set_time_limit(120s)
  tab = open_inga(route: "B")

  // Asking for a box moves the test to Chromium, whose handling of the focus is what matters.
  _ = tab.bounding_box("Take back")
  tab.press_in("Take back", "enter")
  press_each(tab, ["left"])
  expect remark(tab)[0] == "Round to the bromeliad"
}

// Kapok 42 begins with holes in sight at the top level and at the bottom one. 1056 pixels is the
// narrowest window in which the tally lies beside the trunk.
test "on any screen, the button covers nothing and is well away from circling" {
  set_time_limit(120s)
  tab = open_tree(each("kapok-42", "kapok-99999"))
  var screens: List<(Int, Int)> = [(768, 1024), (1055, 600), (1056, 400), (1280, 800), (1920, 1080)]
  for short in [320, 360, 430] {
    for long in [480, 533, 568, 640, 740, 932] { screens.extend([(short, long), (long, short)]) }
  }

  for (width, height) in screens {
    tab.resize(width, height)
    box = tab.bounding_box("Take back")
    expect box.x >= 0.0 and box.x + box.width <= F64(width)
    expect box.y >= 0.0 and box.y + box.height <= F64(height)
    others = tab.bounding_boxes(css(".hole .target, header > *, .tally p > *, .controls"))
    expect others.size == 8 + 5 + 4 + 1 and not others.any(other => other.overlaps(box))
    circling = tab.bounding_boxes(css(".controls button"))
    expect circling.size == 2 and circling.all(it => it.y - (box.y + box.height) >= 48.0)
    expect not tab.overflows_horizontally(css(".tally"))
  }
}
