import json
import test_tabs { BrowserTab, css, in_row, wait }
import ../helpers {
  NoneKept, circle_until_noon, diary_trees, finish, hole, hop, laps_on, noon_news, open_entry,
  open_inga, open_lens, open_quiet_tab, open_review, press_each, short_morning, store_entries,
  tally, widths, worked_morning,
}
import ../kept_page { KeptPages }
import ../rules/morning { Morning }
import ../rules/samples { sample_entry }

with test_tabs, KeptPages = NoneKept {}

test "no key makes a hop while the diary is open, and they all work again once it's closed" {
  tab = open_inga(route: "H")
  if each(true, false) { tab.press("d") } else { tab.click("Diary") }
  expect tab.is_visible("Your diary")
  press_each(tab, ["left", "right", "1", "t", "escape"])
  expect tab.count(css("dialog")) == 0 and tally(tab) == ["6:10", "20"]
  press_each(tab, ["left"])
  expect tally(tab) == ["6:20", "20"]
}

test "closing the diary returns to the same part of the review" {
  tab = open_review(worked_morning)
  open_lens(tab, "Neglected holes")
  tab.press("d")
  tab.click("Close the diary")
  expect tab.is_visible("494 drops ran down the bark")
}

test "D opens the diary over the help or the chooser, and closing it returns there" {
  tab = open_inga()
  (key, button) = each(("?", "Got it"), ("t", "Climb it"))
  tab.press(key)
  tab.press("d")
  tab.click("Close the diary")
  expect tab.is_visible(button) and tab.count(css("dialog")) == 1
}

const shut = "Finish your morning on this tree first."

// The tab is at dawn on Inga 1, and the diary has laps on Inga 1 and Cedro 1.
fn open_with_entries() -> BrowserTab {
  tab = open_inga()
  store_entries(tab, [sample_entry(:inga, 1), sample_entry(:cedro, 1)])
  tab
}

test "an entry opens the review that its morning had, which later entries don't change" {
  set_time_limit(120s)
  tab = open_quiet_tab()
  finish(tab, short_morning)
  finish(tab, laps_on(:inga, 2))
  expect noon_news(tab) == ["Score 76", "Your best Inga yet."]
  at_noon = tab.texts(css(".noon"))
  finish(tab, laps_on(:inga, 3))
  tab.store_file(
    "diary/best",
    json.encode(Entry { ..sample_entry(:inga, 9, score: 99), order: 4_000_000_000_000 }).bytes,
  )
  tab.click("Diary")
  open_entry(tab, "Inga 2")
  expect tab.is_visible("Inga 2, Mar 1, 2027") and tab.texts(css(".noon")) == at_noon
  open_lens(tab, "Replay")
  tab.type("Hop", "36")
  expect tab.is_visible("12:00, with 579 drunk")
  if each(true, false) { tab.click("Back to the diary") } else { tab.press("escape") }
  expect diary_trees(tab).size == 4 and tab.count(css(".noon")) == 0
}

test "an entry's review and this morning's each keep to their own map" {
  tab = open_review(worked_morning)
  store_entries(tab, [sample_entry(:cedro, 1)])
  open_lens(tab, "Neglected holes")
  tab.press("d")
  open_entry(tab, "Cedro 1")
  tab.click(css(".leaf [role=tab] span", text: "Memory"))
  expect tab.count(css(".leaf .site")) == 12
  expect tab.is_visible("A visit stayed with you for about 11 hops")
  tab.click("Close the diary")
  expect tab.is_visible("494 drops ran down the bark") and tab.count(css("dialog")) == 0
}

test "partway up a tree, its entries are shut, and looking at others changes nothing" {
  set_time_limit(120s)
  tab = open_quiet_tab()
  for seed in [1, 2] { finish(tab, laps_on(:inga, seed)) }
  tab.click("Diary")
  open_entry(tab, "Inga 1")
  tab.click("This tree again")
  hop(tab, "BAG")
  tab.click("Diary")
  expect diary_trees(tab) == ["Inga 2", "Inga 1"]
  expect tab.is_disabled(css(".mornings button", text: "Inga 1"))
  expect tab.texts(css(".mornings small")) == [shut]
  expect tab.texts(in_row("Inga 1", css("small"))) == [shut]
  open_entry(tab, "Inga 2")
  expect tab.texts(css(".amount"))[1] == "579 drops" and tab.has_text(css("h3"), "5 premature")
  press_each(tab, ["left", "right", "1"])
  tab.click("This tree again")
  expect tab.is_visible("This ends your morning on Inga 1.")
  tab.click("Stay here")
  tab.click("Close the diary")
  for _ in 0..2 {
    expect tally(tab) == ["6:30", "56"] and tab.is_visible("33 hops to noon")
    expect tab.is_disabled(hole('G'))
    tab.reload()
  }

  circle_until_noon(tab)
  tab.click("Diary")
  expect not tab.is_visible(shut)
  tab.click(css(".mornings tbody tr:nth-of-type(3) button"))
  expect tab.texts(css(".amount"))[1] == "524 drops"
}

test "an entry that's opened during the first hop on its tree shuts as she lands" {
  tab = open_with_entries()
  tab.press("left")
  tab.press("d")
  open_entry(tab, "Inga 1")
  expect tab.is_visible(css(".map"))
  wait(1s)
  expect not tab.is_visible(css(".map")) and tab.is_visible(shut)
  press_each(tab, ["left"])
  tab.click("Close the diary")
  expect tally(tab) == ["6:10", "0"]
}

test "another tab's morning shuts nothing in this one" {
  tab = open_with_entries()
  _ = open_inga(route: "<")
  tab.press("d")
  open_entry(tab, "Inga 1")
  expect tab.is_visible(css(".map"))
}

test "an entry starts its own tree or species, and asks only if she's partway up one" {
  set_time_limit(120s)
  tab = open_with_entries()
  made = each(0, 1, 35, 36)
  hops = laps_on(:inga, 1).hops[..made]
  tab.store(:local, "morning", json.encode(Morning { ..laps_on(:inga, 1), hops }))
  tab.reload()
  tab.press("d")
  expect tab.is_visible(shut) == (made == 1 or made == 35)
  open_entry(tab, "Cedro 1")
  is_same = each(true, false)
  tab.click(if is_same { "This tree again" } else { "Another Cedro" })
  expect tab.is_visible("Stay here") == (made == 1 or made == 35)
  if tab.is_visible("Stay here") { tab.click("Climb it") }
  expect tab.count(css("dialog")) == 0 and tab.is_visible("45 hops to noon")
  expect tab.is_visible("Cedro 1: choose a tree") == is_same
  press_each(tab, ["left"])
  expect tab.is_visible("44 hops to noon")
}

test "an entry's challenge has its own total and tree" {
  tab = open_with_entries()
  tab.press("d")
  open_entry(tab, "Cedro 1")
  tab.click("Challenge a friend")
  copied = tab.copied() else ""
  expect copied.starts_with("I drank 961 drops on Cedro 1.") and copied.ends_with("/?tree=cedro-1")
}

test "from 320 pixels up, the diary fits without scrolling sideways" {
  set_time_limit(120s)
  tab = open_inga()
  longest = List.filled(24, sample_entry(:kapok, 99_999, score: 100))
  store_entries(tab, [sample_entry(:inga, 99_999), sample_entry(:cedro, 99_999)] + longest)
  tab.press("d")
  for width in widths {
    tab.resize(width, 800)
    leaf = tab.bounding_box(css(".leaf"))
    expect [leaf.x, leaf.y, leaf.width, leaf.height] == [0.0, 0.0, F64(width), 800.0]
    figures = tab.bounding_boxes(css(".mornings td.numeric"))
    trends = tab.bounding_boxes(css(".trend svg, .trend dd"))
    expect figures.size == 25 * 4 and trends.size == 3 * 7
    for box in figures + trends { expect box.x >= 0.0 and box.x + box.width <= F64(width) }
    for box in [".leaf", ".mornings"] { expect not tab.overflows_horizontally(css(box)) }
  }
}

test "from 320 pixels up, an entry's review fits without scrolling sideways" {
  set_time_limit(120s)
  tab = open_inga()
  store_entries(tab, [sample_entry(:kapok, 99_999)])
  tab.press("d")
  open_entry(tab, "Kapok 99999")
  for width in widths {
    tab.resize(width, 800)
    expect not tab.overflows_horizontally(css(".leaf:has(.noon)"))
    expect not tab.overflows_horizontally(css(".ledger"))
  }
}

test "a press anywhere on an entry's row opens it, on a phone too" {
  set_time_limit(120s)
  tab = open_with_entries()
  tab.resize(each(320, 1280), 1200)
  tab.press("d")
  row = css(".mornings tbody tr:has(button)", showing: "Cedro 1")
  box = tab.bounding_box(row)
  tab.point_at(row, box.width - 10.0, box.height - 10.0)
  tab.pointer_down()
  tab.pointer_up()
  expect tab.is_visible("Cedro 1, Feb 14, 2027")
}

// The outline is the outermost 2 pixels of the row.
test "a focused row's outline is clear of its first and last letters" {
  set_time_limit(120s)
  tab = open_with_entries()
  tab.press("d")
  tab.focus(css(".mornings button", text: "Inga 1"))
  row = ".mornings tbody tr:focus-within"
  for width in widths {
    tab.resize(width, 1200)
    box = tab.bounding_box(css(row))
    first = tab.bounding_box(css("{row} strong"))
    last = tab.bounding_box(css("{row} td:last-child span"))
    expect first.x - box.x >= 5.0 and (box.x + box.width) - (last.x + last.width) >= 5.0
  }
}

test "the review and the diary's list each stay scrolled to where they were" {
  set_time_limit(120s)
  tab = open_review(worked_morning)
  store_entries(tab, List.filled_by(20, i => sample_entry(:cedro, i + 1)))
  tab.scroll_by(css(".map"), 0.0, 300.0)
  wait(1s)
  ledger = tab.bounding_box(css(".ledger"))
  expect tab.bounding_box(css("header")).y < 0.0
  tab.press("d")
  oldest = css(".mornings button", text: "Cedro 1")
  tab.focus(oldest)
  row = tab.bounding_box(oldest)
  tab.press("enter")
  tab.click("Back to the diary")
  expect tab.bounding_box(oldest) == row and tab.is_focused(oldest)
  tab.press("escape")
  expect tab.bounding_box(css(".ledger")) == ledger
}
