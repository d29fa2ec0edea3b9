import json
import test_tabs { css, open_tab, wait }
import ../helpers {
  NoneKept, circle_until_noon, come_near_noon, diary_rows, diary_trees, finish, hop, laps_on,
  noon_news, open_entry, open_inga, open_quiet_tab, open_saved, short_morning, store_entries,
}
import ../kept_page { KeptPages }
import ../rules/samples { sample_entry }
import ../rules/tree_name { TreeName }

with test_tabs, KeptPages = NoneKept {}

const how_to_fill = "Climb a tree until noon, and that morning is entered here."

test "a morning is listed once, whatever is reloaded or opened afterward" {
  set_time_limit(120s)
  tab = open_quiet_tab()
  finish(tab, laps_on(:inga, 1))
  tab.click("Diary")
  expect diary_rows(tab) == ["Inga 1 | Mar 1, 2027 | 524 | 53 | 9 | 7 hops"]
  tab.reload()
  tabs = [tab, open_tab("/")]
  for it in tabs { expect noon_news(it) == ["Score 53"] }
  for it in tabs {
    it.click("Diary")
    expect diary_trees(it) == ["Inga 1"] and not it.is_visible(how_to_fill)
  }
}

test "a morning that's abandoned at its last hop leaves the diary empty" {
  tab = open_quiet_tab()
  come_near_noon(tab, laps_on(:inga, 1))
  if each(false, true) { tab.press("left") }
  tab.press("t")
  tab.click("Climb it")
  wait(2s)
  tab.click("Diary")
  expect tab.is_visible(how_to_fill) and diary_rows(tab).is_empty()
}

test "a morning that was finished before there was a diary has its review, and no entry" {
  hops = json.encode(laps_on(:inga, 1).hops)
  tab = open_saved(`{"tree":{"species":"inga","seed":1},"hops":` + hops + "}")
  expect noon_news(tab).is_empty() and tab.is_visible("9 premature, 6 excused")
  wait(5s)
  tab.click("Diary")
  expect tab.is_visible(how_to_fill) and tab.count(css(".toast, .notice")) == 0
}

test "the last made is first, and repeats are marked" {
  set_time_limit(120s)
  tab = open_quiet_tab()
  for morning in [short_morning, laps_on(:inga, 1), laps_on(:inga, 2)] { finish(tab, morning) }
  tab.click("Diary")
  expect diary_rows(tab) == [
    "Inga 2 | Mar 1, 2027 | 579 | 76 | 5 | 7 hops",
    "Inga 1 Repeat | Mar 1, 2027 | 524 | 53 | 9 | 7 hops",
    "Inga 1 | Mar 1, 2027 | 83 | 0 | 1 | 1 hop",
  ]
}

test "an open diary shows what another tab adds" {
  set_time_limit(120s)
  (first, second) = (open_quiet_tab(), open_quiet_tab())
  come_near_noon(first, laps_on(:inga, 1))
  come_near_noon(second, laps_on(:inga, 2))
  hop(first, "D")
  first.click("Diary")
  expect diary_trees(first) == ["Inga 1"]
  hop(second, "D", tree: TreeName { species: :inga, seed: 2 })
  expect diary_trees(first) == ["Inga 2", "Inga 1"]
}

test "three tabs that land at the same moment each have an entry, and agree on the order" {
  set_time_limit(120s)
  tabs = List.filled_by(3, _ => open_quiet_tab())
  for i, tab in tabs { come_near_noon(tab, laps_on(:inga, 1 + i % 2)) }
  for tab in tabs { tab.press("left") }
  wait(1s)
  for tab in tabs { tab.press("d") }
  expect diary_trees(tabs[0]).sorted() == ["Inga 1", "Inga 1", "Inga 2"]
  expect tabs.all(tab => diary_rows(tab) == diary_rows(tabs[0]))
  expect tabs[0].count(css(".mornings .badge")) == 1
}

test "a new entry is listed first, even after one that was made while the clock was ahead" {
  tab = open_quiet_tab()
  tab.visit("/")
  ahead = Entry { ..sample_entry(:inga, 2), order: 4_000_000_000_000 }
  tab.store_file("diary/ahead", json.encode(ahead).bytes)
  finish(tab, laps_on(:inga, 1))
  tab.click("Diary")
  expect diary_trees(tab) == ["Inga 1", "Inga 2"]
}

test "a damaged entry is left out and counted, and costs no other" {
  set_time_limit(120s)
  tab = open_quiet_tab()
  tab.visit("/")
  store_entries(tab, [1, 2, 3].map(seed => sample_entry(:inga, seed)))
  whole = json.encode(sample_entry(:inga, 2))
  damaged = each(
    whole.first_bytes(90),
    whole.replace(`"score":50`, `"score":500`),
    whole.replace(`"to_hole":3`, `"to_hole":33`),
  )
  tab.store_file("diary/1", damaged.bytes)
  tab.reload()
  tab.click("Diary")
  expect diary_trees(tab) == ["Inga 3", "Inga 1"] and tab.is_visible("1 entry couldn't be read.")
  finish(tab, laps_on(:inga, 4))
  tab.click("Diary")
  expect diary_trees(tab) == ["Inga 4", "Inga 3", "Inga 1"]
  expect tab.is_visible("1 entry couldn't be read.")
  expect tab.stored_file("diary/1")?.text() == damaged
  for (tree, drops) in [("Inga 1", "524 drops"), ("Inga 3", "559 drops")] {
    open_entry(tab, tree)
    expect tab.texts(css(".amount"))[1] == drops
    tab.click("Back to the diary")
  }
}

test "a diary whose entries are all damaged counts them, and has no mornings" {
  tab = open_inga()
  for seed in [1, 2] {
    tab.store_file("diary/{seed}", json.encode(sample_entry(:inga, seed)).first_bytes(90).bytes)
  }

  tab.click("Diary")
  expect tab.is_visible("2 entries couldn't be read.") and tab.is_visible("No mornings yet")
}

test "a refused entry is never listed, and costs neither earlier nor later ones" {
  set_time_limit(120s)
  tab = open_quiet_tab()
  finish(tab, laps_on(:inga, 1))
  come_near_noon(tab, laps_on(:inga, 2))
  tab.set_storage_full(true)
  hop(tab, "D", tree: TreeName { species: :inga, seed: 2 })
  tab.press("d")
  expect diary_trees(tab) == ["Inga 1"]
  tab.set_storage_full(false)
  tab.click("Close the diary")
  tab.click("See the noon map")
  tab.click("This tree again")
  circle_until_noon(tab)
  tab.press("d")
  expect diary_trees(tab) == ["Inga 2", "Inga 1"] and tab.count(css(".mornings .badge")) == 0
  expect tab.texts(css(".leaf .notice span"))
    == ["Your finished morning on Inga 2 couldn't be added to your diary."]
}

test "a long diary is in pages, and a repeat is marked on any of them" {
  set_time_limit(120s)
  tab = open_quiet_tab()
  tab.visit("/")
  store_entries(tab, List.filled_by(27, i => sample_entry(:inga, 1 + i % 26)))
  tab.click("Diary")
  expect diary_trees(tab).size == 25 and diary_rows(tab)[0].starts_with("Inga 1 Repeat | Feb 14")
  tab.click("Next page")
  expect diary_trees(tab) == ["Inga 2", "Inga 1"] and tab.count(css(".mornings .badge")) == 0
}
