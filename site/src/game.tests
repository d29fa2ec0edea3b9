import json
import random
import test_tabs { BrowserTab, css, open_blank_tab, open_tab, wait }
import ./helpers {
  NoneKept, choose_tree, climb, hole, hop, hops_of, inga_1, open_inga, open_review, open_saved,
  open_tree, press_each, remark, route_of, tally, worked_morning,
}
import ./narration { time_of_day }
import ./rules/samples { wandering }
import ./rules/tree { Species }

with test_tabs, KeptPages = NoneKept {}

test "a morning survives a reload" {
  tab = open_inga()
  hop(tab, "HB", by: :click)
  tab.reload()
  expect tally(tab) == ["6:20", "31"]
}

test "two tabs play separately, and a new tab takes up the one that moved last" {
  first = open_inga()
  second = open_tab("/")
  first.click(hole('H'))
  second.click(hole('B'))
  wait(1s)
  expect tally(first) == ["6:10", "20"] and tally(second) == ["6:10", "10"]

  (mover, other, drunk) = if each(true, false) {
    (first, second, "20")
  } else {
    (second, first, "10")
  }

  hop(mover, "<")
  expect tally(other)[0] == "6:10"
  expect tally(open_tab("/")) == ["6:20", drunk]
}

test "a morning survives a reload after a hop in another tab" {
  first = open_inga()
  second = open_tree("cedro-7")
  hop(first, "HB")
  hop(second, "<")
  first.reload()
  expect tally(first) == ["6:20", "31"]
}

fn expect_showing(tab: BrowserTab, expected: Morning) {
  played = replay(grow(expected.tree.species, expected.tree.seed), expected.hops)
  expect tab.is_visible("{expected.tree.title()}: choose a tree")
  expect tally(tab) == [time_of_day(expected.hops.size, played.tree.hops), "{played.drunk()}"]
  is_spent = expected.taken_back_at is not none
  expect tab.is_disabled("Take back") == (is_spent or expected.hops.is_empty())
  expect tab.is_visible("Hop taken back.") == (expected.taken_back_at == expected.hops.size)
}

// The model is the morning that each tab shows, the one that it started, and the one played last.
test "whatever three tabs do, a reload takes back no hop, and a new tab has the latest morning" {
  set_time_limit(120s)
  var rng = random.new(each(0..6))
  var tabs = List.filled_by(3, _ => open_inga())
  var mornings = List.filled_by(3, i => Morning { tree: inga_1, id: "link {i}" })

  var last_played = copy mornings[2]
  var started = mornings.map(morning => some(morning))
  for step in 0..42 {
    i = rng.below(3)
    var shown = copy mornings[i]
    match rng.below(12) {
      0..=3 => {
        played = replay(grow(shown.tree.species, shown.tree.seed), shown.hops)
        next = Hop.to_hole(played.holes_in_reach()[rng.below(2)])
        hop(tabs[i], route_of([next]), tree: shown.tree)
        last_played = Morning { ..shown, hops: shown.hops + [next] }
        mornings[i] = last_played
      }
      4..=7 => {
        tabs[i].reload()
        has_gone_on = last_played.id == shown.id and last_played.hops.starts_with(shown.hops)
        is_spent = shown.taken_back_at is not none
        stays_spent = not is_spent or last_played.taken_back_at == shown.taken_back_at
        is_fresh = shown.hops.is_empty() and not is_spent
        if (has_gone_on and stays_spent) or is_fresh { mornings[i] = last_played }
        if is_fresh
            and started[i] is some(dawn)
            and dawn == Morning { ..last_played, id: dawn.id } {
          mornings[i] = dawn
        }
      }
      8 => {
        chosen = TreeName { species: :inga, seed: 1 + rng.below(2) }
        last_played = Morning { tree: chosen, id: "step {step}" }
        choose_tree(tabs[i], "Inga", "{chosen.seed}")
        tabs[i].press("enter")
        started[i] = last_played
        mornings[i] = last_played
      }
      9..=10 => {
        tabs[i].press("u")
        if shown.taken_back_at is none and shown.hops.pop() is not none {
          last_played = Morning { ..shown, taken_back_at: shown.hops.size }
          mornings[i] = last_played
        }
      }
      else => {
        tabs[i].close()
        tabs[i] = open_tab("/")
        tabs[i].set_frame_rate(8)
        started[i] = none
        mornings[i] = last_played
      }
    }

    for at, tab in tabs { expect_showing(tab, mornings[at]) }
  }
}

// These two spell out what players already have, and grow their trees by the page's own JavaScript.
test "an old link still opens its tree" {
  (code, first_drink) = each(
    ("inga-99999", "16 of 28 drops"),
    ("cedro-7", "13 of 28 drops"),
    ("kapok-42", "30 of 37 drops"),
  )
  tab = open_tree(code)
  press_each(tab, ["1"])
  expect remark(tab)[0] == first_drink
}

test "an old saved morning still comes to the same total" {
  (tree_name, time, drunk) = each(
    (`{"species":"inga","seed":99999}`, "6:50", 20 + 18 + 25),
    (`{"species":"cedro","seed":7}`, "6:40", 12 + 24 + 28),
    (`{"species":"kapok","seed":42}`, "6:30", 22 + 30 + 23),
  )
  made = `[{"to_hole":1},"circle_right",{"to_hole":4},"circle_left",{"to_hole":2}]`
  tab = open_saved(`{"tree":` + tree_name + `,"hops":` + made + `}`)
  expect tally(tab) == [time, "{drunk}"]
}

test "the game goes on when nothing can be saved" {
  tab = open_inga()
  tab.set_storage_full(true)
  hop(tab, "HB")
  expect tally(tab) == ["6:20", "31"]
}

test "a saved morning with an impossible hop carries on from just before it" {
  tab = open_inga()
  tab.store(:local, "morning", json.encode(Morning { tree: inga_1, hops: hops_of("HZ<") }))
  tab.reload()
  hop(tab, "B")
  expect tally(tab) == ["6:20", "31"]
}

test "choosing a tree in the middle of a hop starts it from dawn, and outlasts the first link" {
  tab = open_inga()
  tab.click("Circle left")
  climb(tab, "Kapok", "42")
  wait(2s)
  expect tab.is_visible("60 hops to noon") and tab.count(css(".hole")) == 8
  tab.reload()
  expect tab.is_visible("Kapok 42: choose a tree")
}

test "a bad number can't be climbed, and canceling keeps the morning" {
  tab = open_inga(route: "H")
  choose_tree(tab, "Cedro", each("", "0", "100000", "oak"))
  expect tab.is_disabled("Climb it")
    and tab.is_visible("This ends the morning that you're playing.")
  tab.click("Cancel")
  expect tally(tab) == ["6:10", "20"]
}

test "a first visit is on today's tree" {
  tab = open_tab("/")
  title = tab.texts(css("header button"))[0]
  tab.click("{title}: choose a tree")
  tab.click("Today's tree")
  expect title == "Inga {tab.value("Tree number")}"
}

test "a link to another tree asks before it ends a morning" {
  tab = open_inga(route: "H")
  tab.visit("/?tree=cedro-7")
  tab.click("Stay here")
  expect tally(tab) == ["6:10", "20"]
  tab.visit("/?tree=cedro-7")
  tab.click("Climb it")
  expect tab.is_visible("45 hops to noon")
}

test "a link to the same tree, or to none, leaves the morning alone" {
  tab = open_inga(route: "H")
  tab.visit("/?tree=inga-1")
  expect tally(tab) == ["6:10", "20"] and not tab.is_visible("Stay here")
  tab.visit("/?tree=oak-1")
  expect tally(tab) == ["6:10", "20"] and tab.is_visible("That link doesn't name a tree.")
}

test "a link asks before it ends a morning whose noon map hasn't been seen" {
  set_time_limit(120s)
  tab = open_inga()
  hop(tab, route_of(worked_morning.hops))
  tab.visit("/?tree=cedro-7")
  expect tab.is_visible("Stay here")
  tab.click("Stay here")
  tab.click("See the noon map")
  expect tab.is_visible("1 premature, 2 excused")
}

// A morning that stops at or next to dawn or noon.
fn some_morning() -> Morning {
  played = TreeName { species: each(Species.inga, :cedro, :kapok), seed: 7 }
  noon = played.species.hops
  var rng = random.new(played.seed)
  made = wandering(grow(played.species, played.seed), rng.bytes(each(0, 1, noon - 1, noon))).hops
  Morning { tree: played, hops: made }
}

test "no link takes away a hop unless the player agrees" {
  set_time_limit(120s)
  saved = some_morning()
  (played, made) = (saved.tree, saved.hops.size)
  next_species = Species.all[(Int(played.species) + 1) % 3]
  linked =
    each(played, TreeName { ..played, seed: 8 }, TreeName { ..played, species: next_species })
  tab = open_saved(json.encode(saved), address: "/?tree={linked.code()}")
  was_asked = tab.is_visible("Stay here")
  expect was_asked == (made > 0 and (linked != played or made == played.species.hops))

  has_agreed = was_asked and each(false, true)
  if was_asked {
    tab.click(if has_agreed { "Climb it" } else { "Stay here" })
  }

  (climbed, kept) = if made == 0 or has_agreed { (linked, 0) } else { (played, made) }
  tab.reload()
  expect tab.is_visible("{climbed.title()}: choose a tree")
  expect tab.is_visible("{(climbed.species.hops - kept).with_noun("hop", "hops")} to noon")
}

test "the chooser warns from the first hop until the noon map is open" {
  set_time_limit(120s)
  saved = some_morning()
  tab = open_saved(json.encode(saved))
  tab.press("t")
  expect tab.is_visible(css(".warning")) == (saved.hops.size > 0)
}

test "the chooser doesn't warn someone who's looking at the noon map" {
  tab = open_review(worked_morning)
  tab.press("t")
  expect tab.is_visible("Climb it") and not tab.is_visible(css(".warning"))
}

test "after noon, she can climb the same tree or another" {
  tab = open_review(worked_morning)
  is_same = each(true, false)
  tab.click(if is_same { "This tree again" } else { "Another Inga" })
  expect tally(tab) == ["6:00", "0"]
  expect tab.is_visible("Inga 1: choose a tree") == is_same
}

test "a challenge has the total and a link to the tree" {
  tab = open_review(worked_morning)
  tab.click("Challenge a friend")
  copied = tab.copied() else ""
  expect copied.starts_with("I drank 187 drops on Inga 1.") and copied.ends_with("/?tree=inga-1")
}
