import test_tabs { BrowserTab, css, open_tab, wait }
import ./helpers {
  NoneKept, hole, hop, open_inga, open_review, open_tree, press_each, remark, tally, worked_morning,
}

with test_tabs, KeptPages = NoneKept {}

test "the number keys count the holes from the left, and the arrows circle" {
  tab = open_inga()
  press_each(tab, ["1"])
  expect remark(tab)[0] == "22 of 23 drops"
  press_each(tab, ["1"])
  expect remark(tab)[0] == "10 of 26 drops"
  press_each(tab, ["9", "left", "left", "right"])
  expect remark(tab)[0] == "Round to the orchid" and tally(tab) == ["6:50", "32"]
}

test "holes are numbered only for someone who's using the keyboard" {
  set_time_limit(120s)
  tab = open_inga()
  expect tab.count(css(".key")) == 0
  press_each(tab, ["left"])
  expect tab.texts(css("[aria-label='{hole('H')}'] .key")) == ["3"]
  hop(tab, "H", by: :click)
  expect tab.count(css(".key")) == 0
}

test "keys don't move her while a dialog is open" {
  tab = open_inga()
  press_each(tab, [each("?", "t"), "left", "1"])
  expect tab.count(css("dialog")) == 1
  press_each(tab, ["escape", "2"])
  expect tally(tab) == ["6:10", "20"]
}

test "the keys work on the next tree after a review" {
  tab = open_review(worked_morning)
  tab.click("This tree again")
  press_each(tab, ["2"])
  expect tally(tab) == ["6:10", "20"]
}

test "nothing breaks under random use" {
  set_time_limit(120s)
  tab = if each(true, false) { open_inga() } else { open_review(worked_morning) }
  tab.run_random_steps(40)
}

test "she can drink with the sound on, and it stays off once it's been turned off" {
  set_time_limit(120s)
  tab = open_tab("/?tree=inga-1")
  hop(tab, "H", by: :click)
  expect tally(tab) == ["6:10", "20"]
  expect tab.attribute("Sound", "aria-pressed") == "true"
  tab.click("Sound")
  tab.reload()
  expect tab.attribute("Sound", "aria-pressed") == "false"
}

test "the morning and its review both fit a small phone" {
  set_time_limit(120s)
  tab = if each(true, false) { open_inga() } else { open_review(worked_morning) }
  tab.resize(340, 640)
  expect not tab.overflows_horizontally(css("html"))
}

test "the title has two lines at most, and is shortened only beside a long name" {
  set_time_limit(120s)
  code = each("inga-1", "cedro-777", "kapok-99999")
  tab = open_tree(code)
  for width in [320, 330, 340, 350, 360, 375, 390, 430, 480, 481, 568, 1280] {
    tab.resize(width, if width < 480 { 480 } else { 320 })

    // A line is 1.1 times the size of the type, which is at least this.
    type_size = if width <= 480 { 12.8 } else { 17.3 }
    expect tab.bounding_box(css("h1")).height < 2.9 * 1.1 * type_size
    expect not tab.overflows_horizontally(css("h1"))
    if code == "inga-1" or width >= 390 {
      expect tab.texts(css("h1")) == ["The Marmoset's Morning Round"]
    } else if code == "kapok-99999" and width == 320 {
      expect tab.texts(css("h1")) == ["Morning Round"]
    }
  }
}
