import test_tabs { css }
import ./helpers {
  NoneKept, circle_until_noon, hop, open_inga, open_review, open_tree, remark, tally, widths,
  worked_morning,
}

with test_tabs, KeptPages = NoneKept {}

test "the example in README.md plays as it says" {
  set_time_limit(120s)
  tab = open_inga()
  expect tally(tab)[0] == "6:00" and tab.is_visible("36 hops to noon")
  hop(tab, "B")
  expect remark(tab)[0] == "10 of 23 drops"
  hop(tab, "A")
  expect remark(tab)[0] == "23 of 25 drops"
  hop(tab, "B")
  expect tally(tab) == ["6:30", "35"]
  expect remark(tab) == ["2 of 23 drops", "That took 2 hops, so it gains 1 drop a hop."]
  circle_until_noon(tab)
  tab.click("See the noon map")
  expect tab.is_visible("A hungry morning") and tab.is_visible("0 premature, 1 excused")
}

test "nothing breaks under random use" {
  set_time_limit(120s)
  tab = if each(true, false) { open_inga() } else { open_review(worked_morning) }
  tab.run_random_steps(40)
}

test "the morning and its review both fit a small phone" {
  set_time_limit(120s)
  tab = if each(true, false) { open_inga() } else { open_review(worked_morning) }
  tab.resize(340, 640)
  expect not tab.overflows_horizontally(css("html"))
}

test "the title has two lines at most, and is shortened only beside a long name" {
  set_time_limit(120s)
  code = each("inga-1", "cedro-777", "kapok-99999")
  tab = open_tree(code)
  for width in [320, 330, 340, 350, 360, 375, 390, 430, 480, 481, 568, 1280] {
    tab.resize(width, if width < 480 { 480 } else { 320 })

    // A line is 1.1 times the size of the type, which is at least this.
    type_size = if width <= 480 { 12.8 } else { 17.3 }
    expect tab.bounding_box(css("h1")).height < 2.9 * 1.1 * type_size
    expect not tab.overflows_horizontally(css("h1"))
    if code == "inga-1" or width >= 390 {
      expect tab.texts(css("h1")) == ["The Marmoset's Morning Round"]
    } else if code == "kapok-99999" and width == 320 {
      expect tab.texts(css("h1")) == ["Morning Round"]
    }
  }
}

test "from 320 pixels up, the header fits, even with the longest name of a tree" {
  set_time_limit(120s)
  tab = open_tree("kapok-99999")
  for width in widths {
    tab.resize(width, 800)
    parts = tab.bounding_boxes(css("header > *"))
    expect parts.size == 5 and parts[4].x + parts[4].width <= F64(width)
    for i in 1..5 { expect parts[i - 1].x + parts[i - 1].width <= parts[i].x }
    expect not tab.overflows_horizontally(css("html"))
  }
}
