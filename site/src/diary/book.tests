import test_tabs { css, wait }
import ../helpers { berries, hop, open_inga, open_lens, open_noon, open_tree, store_entries, tally }
import ../rules/samples { sample_entry }

with test_tabs

test "no key makes a hop while the diary is open, and they all work again once it's closed" {
  tab = open_inga()
  hop(tab, [berries])
  if each(true, false) { tab.press("d") } else { tab.click("Diary") }
  expect tab.is_visible("Your diary")
  for key in ["left", "right", "1", "t", "escape"] {
    tab.press(key)
    wait(1s)
  }

  expect tab.count(css("dialog")) == 0 and tally(tab) == ["6:10", "20"]
  tab.press("left")
  wait(1s)
  expect tally(tab) == ["6:20", "20"]
}

test "closing the diary returns to the same part of the review" {
  tab = open_noon()
  open_lens(tab, "Neglected holes")
  tab.press("d")
  tab.click("Close the diary")
  expect tab.is_visible("494 drops ran down the bark")
}

test "D opens the diary over the help or the chooser, and closing it returns there" {
  tab = open_inga()
  (key, button) = each(("?", "Got it"), ("t", "Climb it"))
  tab.press(key)
  tab.press("d")
  tab.click("Close the diary")
  expect tab.is_visible(button) and tab.count(css("dialog")) == 1
}

test "the help mentions the diary and its key" {
  tab = open_inga()
  tab.click("Help")
  expect tab.has_text(css("dialog p"), "goes in your diary") and tab.is_visible("Open your diary")
}

const widths = [320, 390, 480, 481, 640, 768, 769, 1024, 1280]

test "from 320 pixels up, the header fits, even with the longest name of a tree" {
  set_time_limit(120s)
  tab = open_tree("kapok-99999")
  for width in widths {
    tab.resize(width, 800)
    parts = tab.bounding_boxes(css("header > *"))
    expect parts.size == 5 and parts[4].x + parts[4].width <= F64(width)
    for i in 1..5 { expect parts[i - 1].x + parts[i - 1].width <= parts[i].x }
    expect not tab.overflows_horizontally(css("html"))
  }
}

test "from 320 pixels up, the diary fits without scrolling sideways" {
  set_time_limit(120s)
  tab = open_inga()
  longest = List.filled(24, sample_entry(:kapok, 99_999, score: 100))
  store_entries(tab, [sample_entry(:inga, 99_999), sample_entry(:cedro, 99_999)] + longest)
  tab.press("d")
  for width in widths {
    tab.resize(width, 800)
    leaf = tab.bounding_box(css(".leaf"))
    expect [leaf.x, leaf.y, leaf.width, leaf.height] == [0.0, 0.0, F64(width), 800.0]
    figures = tab.bounding_boxes(css(".mornings td.numeric"))
    trends = tab.bounding_boxes(css(".trend svg, .trend dd"))
    expect figures.size == 25 * 4 and trends.size == 3 * 7
    for box in figures + trends { expect box.x >= 0.0 and box.x + box.width <= F64(width) }
    for box in [".leaf", ".mornings"] { expect not tab.overflows_horizontally(css(box)) }
  }
}
