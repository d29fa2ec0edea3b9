import test_tabs { css, wait }
import ./helpers {
  NoneKept, hole, hop, open_inga, open_review, press_each, remark, tally, worked_morning,
}
import ./kept_page { KeptPages }

with test_tabs, KeptPages = NoneKept {}

test "the number keys count the holes from the left, and the arrows circle" {
  tab = open_inga()
  press_each(tab, ["1"])
  expect remark(tab)[0] == "22 of 23 drops"
  press_each(tab, ["1"])
  expect remark(tab)[0] == "10 of 26 drops"
  press_each(tab, ["9", "left", "left", "right"])
  expect remark(tab)[0] == "Round to the orchid" and tally(tab) == ["6:50", "32"]
}

test "an arrow that's held down makes one hop" {
  tab = open_inga()
  tab.key_down("left")
  for _ in 0..30 {
    wait(100ms)
    tab.key_repeat("left")
  }

  tab.key_up("left")
  wait(1s)
  expect tally(tab)[0] == "6:10"
  press_each(tab, ["left"])
  expect tally(tab)[0] == "6:20"
}

test "holes are numbered only for someone who's using the keyboard" {
  set_time_limit(120s)
  tab = open_inga()
  expect tab.count(css(".key")) == 0
  press_each(tab, ["left"])
  expect tab.texts(css("[aria-label='{hole('H')}'] .key")) == ["3"]
  hop(tab, "H", by: :click)
  expect tab.count(css(".key")) == 0
}

test "keys don't move her while a dialog is open" {
  tab = open_inga()
  press_each(tab, [each("?", "t"), "left", "1"])
  expect tab.count(css("dialog")) == 1
  press_each(tab, ["escape", "2"])
  expect tally(tab) == ["6:10", "20"]
}

test "the keys work on the next tree after a review" {
  tab = open_review(worked_morning)
  tab.click("This tree again")
  press_each(tab, ["2"])
  expect tally(tab) == ["6:10", "20"]
}
