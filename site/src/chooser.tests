import json
import test_tabs { css, open_tab, wait }
import ./helpers {
  NoneKept, choose_tree, climb, each_edge_morning, open_inga, open_review, open_saved, tally,
  worked_morning,
}
import ./kept_page { KeptPages }

with test_tabs, KeptPages = NoneKept {}

test "choosing a tree in the middle of a hop starts it from dawn, and outlasts the first link" {
  tab = open_inga()
  tab.click("Circle left")
  climb(tab, "Kapok", "42")
  wait(2s)
  expect tab.is_visible("60 hops to noon") and tab.count(css(".hole")) == 8
  tab.reload()
  expect tab.is_visible("Kapok 42: choose a tree")
}

test "a bad number can't be climbed, and canceling keeps the morning" {
  tab = open_inga(route: "H")
  choose_tree(tab, "Cedro", each("", "0", "100000", "oak"))
  expect tab.is_disabled("Climb it")
    and tab.is_visible("This ends the morning that you're playing.")
  tab.click("Cancel")
  expect tally(tab) == ["6:10", "20"]
}

test "a first visit is on today's tree" {
  tab = open_tab("/")
  title = tab.texts(css("header button"))[0]
  tab.click("{title}: choose a tree")
  tab.click("Today's tree")
  expect title == "Inga {tab.value("Tree number")}"
}

test "the chooser warns from the first hop until the noon map is open" {
  set_time_limit(120s)
  saved = each_edge_morning()
  tab = open_saved(json.encode(saved))
  tab.press("t")
  expect tab.is_visible(css(".warning")) == (saved.hops.size > 0)
}

test "the chooser doesn't warn someone who's looking at the noon map" {
  tab = open_review(worked_morning)
  tab.press("t")
  expect tab.is_visible("Climb it") and not tab.is_visible(css(".warning"))
}
