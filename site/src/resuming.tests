// Which morning a reloaded tab or a new one takes up.
import json
import random
import test_tabs { BrowserTab, open_tab, wait }
import ./helpers {
  NoneKept, choose_tree, expect_nothing_to_take_back, hole, hop, hops_of, inga_1, open_inga,
  open_saved, open_tree, remark, route_of, taken_back, tally,
}
import ./kept_page { KeptPages }
import ./narration { time_of_day }
import ./rules/morning { Morning }
import ./rules/round { Hop, replay }
import ./rules/tree { grow }
import ./rules/tree_name { TreeName }

with test_tabs, KeptPages = NoneKept {}

test "a morning survives a reload" {
  tab = open_inga()
  hop(tab, "HB", by: :click)
  tab.reload()
  expect tally(tab) == ["6:20", "31"]
}

test "two tabs play separately, and a new tab takes up the one that moved last" {
  first = open_inga()
  second = open_tab("/")
  first.click(hole('H'))
  second.click(hole('B'))
  wait(1s)
  expect tally(first) == ["6:10", "20"] and tally(second) == ["6:10", "10"]

  (mover, other, drunk) = if each(true, false) {
    (first, second, "20")
  } else {
    (second, first, "10")
  }

  hop(mover, "<")
  expect tally(other)[0] == "6:10"
  expect tally(open_tab("/")) == ["6:20", drunk]
}

test "a morning survives a reload after a hop in another tab" {
  first = open_inga()
  second = open_tree("cedro-7")
  hop(first, "HB")
  hop(second, "<")
  first.reload()
  expect tally(first) == ["6:20", "31"]
}

test "two tabs that began before any hop share a morning just if one took up the other's" {
  way = each("first visits", "links and a reload", "a link and a new tab")
  first = open_tab(if way == "first visits" { "/" } else { "/?tree=inga-1" })
  second = open_tab(if way == "links and a reload" { "/?tree=inga-1" } else { "/" })
  first.reload()
  hop(first, "<")
  hop(second, "<<")
  second.press("u")
  first.reload()
  expect tally(first)[0] == "6:10"
    and first.is_disabled("Take back") == (way == "a link and a new tab")
}

test "a reloaded tab follows another that went on from its hops and took one back" {
  first = open_inga(route: "BA")
  second = open_tab("/")
  hop(second, "G")
  second.press("u")
  first.reload()
  expect tally(first) == ["6:20", "33"] and remark(first) == taken_back
  hop(second, "H")
  first.reload()
  expect tally(first) == ["6:30", "53"]
  expect_nothing_to_take_back(first)
}

test "a reloaded tab's take-back is spent if a new tab took up that very morning, and used it" {
  first = open_inga(route: "A")
  second = open_tab("/")
  hop(second, "B")
  second.press("u")
  first.reload()
  expect tally(first) == ["6:10", "22"]
  expect_nothing_to_take_back(first)
}

test "a reloaded tab keeps its take-back, if the same hops were made in a separate morning" {
  (first, second) = (open_inga(), open_inga())
  hop(first, "A")
  hop(second, "AB")
  second.press("u")
  hop(second, each("", "H"))
  first.reload()
  expect remark(first)[0] == "22 of 25 drops" and tally(first) == ["6:10", "22"]
  first.click("Take back")
  expect tally(first) == ["6:00", "0"]
}

test "a tab that took a hop back doesn't get it again from one that played on" {
  first = open_inga(route: "BAG")
  second = open_tab("/")
  first.press("u")
  hop(second, "H")
  if each(false, true) { second.press("u") }
  first.reload()
  expect tally(first) == ["6:20", "33"] and remark(first) == taken_back
  expect_nothing_to_take_back(first)
}

test "a hop that's taken back in one tab isn't taken from another that has it" {
  first = open_inga(route: "BAG")
  second = open_tab("/")
  first.press("u")
  second.reload()
  expect tally(second) == ["6:30", "56"] and second.is_enabled("Take back")
}

test "a morning whose only hop was taken back outlasts another tab's, and a link to its tree" {
  first = open_inga(route: "A")
  first.press("u")
  second = open_tab("/")
  _ = open_tree(each("inga-2", "cedro-7"))
  for tab in [first, second] {
    for address in ["/", "/?tree=inga-1"] {
      tab.visit(address)
      expect tab.is_visible("Inga 1: choose a tree") and remark(tab) == taken_back
    }
  }

  first.visit("/?tree=kapok-42")
  expect first.is_visible("60 hops to noon") and remark(first)[0] == "Pick a hole to drink from"
}

fn expect_showing(tab: BrowserTab, expected: Morning) {
  played = replay(grow(expected.tree.species, expected.tree.seed), expected.hops)
  expect tab.is_visible("{expected.tree.title()}: choose a tree")
  expect tally(tab) == [time_of_day(expected.hops.size, played.tree.hops), "{played.drunk()}"]
  is_spent = expected.taken_back_at is not none
  expect tab.is_disabled("Take back") == (is_spent or expected.hops.is_empty())
  expect tab.is_visible("Hop taken back.") == (expected.taken_back_at == expected.hops.size)
}

// The model is the morning that each tab shows, the one that it started, and the one played last.
test "whatever three tabs do, a reload takes back no hop, and a new tab has the latest morning" {
  set_time_limit(120s)
  var rng = random.new(each(0..6))
  var tabs = List.filled_by(3, _ => open_inga())
  var mornings = List.filled_by(3, i => Morning { tree: inga_1, id: "link {i}" })

  var last_played = copy mornings[2]
  var started = mornings.map(morning => some(morning))
  for step in 0..42 {
    i = rng.below(3)
    var shown = copy mornings[i]
    match rng.below(12) {
      0..=3 => {
        played = replay(grow(shown.tree.species, shown.tree.seed), shown.hops)
        next = Hop.to_hole(played.holes_in_reach()[rng.below(2)])
        hop(tabs[i], route_of([next]), tree: shown.tree)
        last_played = Morning { ..shown, hops: shown.hops + [next] }
        mornings[i] = last_played
      }
      4..=7 => {
        tabs[i].reload()
        has_gone_on = last_played.id == shown.id and last_played.hops.starts_with(shown.hops)
        is_spent = shown.taken_back_at is not none
        stays_spent = not is_spent or last_played.taken_back_at == shown.taken_back_at
        is_fresh = shown.hops.is_empty() and not is_spent
        if (has_gone_on and stays_spent) or is_fresh { mornings[i] = last_played }
        if is_fresh
            and started[i] is some(dawn)
            and dawn == Morning { ..last_played, id: dawn.id } {
          mornings[i] = dawn
        }
      }
      8 => {
        chosen = TreeName { species: :inga, seed: 1 + rng.below(2) }
        last_played = Morning { tree: chosen, id: "step {step}" }
        choose_tree(tabs[i], "Inga", "{chosen.seed}")
        tabs[i].press("enter")
        started[i] = last_played
        mornings[i] = last_played
      }
      9..=10 => {
        tabs[i].press("u")
        if shown.taken_back_at is none and shown.hops.pop() is not none {
          last_played = Morning { ..shown, taken_back_at: shown.hops.size }
          mornings[i] = last_played
        }
      }
      else => {
        tabs[i].close()
        tabs[i] = open_tab("/")
        tabs[i].set_frame_rate(8)
        started[i] = none
        mornings[i] = last_played
      }
    }

    for at, tab in tabs { expect_showing(tab, mornings[at]) }
  }
}

// This spells out what players already have, and grows its trees by the page's own JavaScript.
test "an old saved morning still comes to the same total" {
  (tree_name, time, drunk) = each(
    (`{"species":"inga","seed":99999}`, "6:50", 20 + 18 + 25),
    (`{"species":"cedro","seed":7}`, "6:40", 12 + 24 + 28),
    (`{"species":"kapok","seed":42}`, "6:30", 22 + 30 + 23),
  )
  made = `[{"to_hole":1},"circle_right",{"to_hole":4},"circle_left",{"to_hole":2}]`
  tab = open_saved(`{"tree":` + tree_name + `,"hops":` + made + `}`)
  expect tally(tab) == [time, "{drunk}"]
}

test "a saved morning with an impossible hop carries on from just before it" {
  tab = open_inga()
  tab.store(:local, "morning", json.encode(Morning { tree: inga_1, hops: hops_of("HZ<") }))
  tab.reload()
  hop(tab, "B")
  expect tally(tab) == ["6:20", "31"]
}
