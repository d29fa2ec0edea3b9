import json
import test_tabs
import ./helpers {
  NoneKept, each_edge_morning, hop, open_inga, open_saved, open_tree, press_each, remark, route_of,
  tally, worked_morning,
}
import ./kept_page { KeptPages }
import ./rules/tree { Species }
import ./rules/tree_name { TreeName }

with test_tabs, KeptPages = NoneKept {}

// This spells out what players already have, and grows its trees by the page's own JavaScript.
test "an old link still opens its tree" {
  (code, first_drink) = each(
    ("inga-99999", "16 of 28 drops"),
    ("cedro-7", "13 of 28 drops"),
    ("kapok-42", "30 of 37 drops"),
  )
  tab = open_tree(code)
  press_each(tab, ["1"])
  expect remark(tab)[0] == first_drink
}

test "a link to another tree asks before it ends a morning" {
  tab = open_inga(route: "H")
  tab.visit("/?tree=cedro-7")
  tab.click("Stay here")
  expect tally(tab) == ["6:10", "20"]
  tab.visit("/?tree=cedro-7")
  tab.click("Climb it")
  expect tab.is_visible("45 hops to noon")
}

test "a link to the same tree, or to none, leaves the morning alone" {
  tab = open_inga(route: "H")
  tab.visit("/?tree=inga-1")
  expect tally(tab) == ["6:10", "20"] and not tab.is_visible("Stay here")
  tab.visit("/?tree=oak-1")
  expect tally(tab) == ["6:10", "20"] and tab.is_visible("That link doesn't name a tree.")
}

test "a link asks before it ends a morning whose noon map hasn't been seen" {
  set_time_limit(120s)
  tab = open_inga()
  hop(tab, route_of(worked_morning.hops))
  tab.visit("/?tree=cedro-7")
  expect tab.is_visible("Stay here")
  tab.click("Stay here")
  tab.click("See the noon map")
  expect tab.is_visible("1 premature, 2 excused")
}

test "no link takes away a hop unless the player agrees" {
  set_time_limit(120s)
  saved = each_edge_morning()
  (played, made) = (saved.tree, saved.hops.size)
  next_species = Species.all[(Int(played.species) + 1) % 3]
  linked =
    each(played, TreeName { ..played, seed: 8 }, TreeName { ..played, species: next_species })
  tab = open_saved(json.encode(saved), address: "/?tree={linked.code()}")
  was_asked = tab.is_visible("Stay here")
  expect was_asked == (made > 0 and (linked != played or made == played.species.hops))

  has_agreed = was_asked and each(false, true)
  if was_asked {
    tab.click(if has_agreed { "Climb it" } else { "Stay here" })
  }

  (climbed, kept) = if made == 0 or has_agreed { (linked, 0) } else { (played, made) }
  tab.reload()
  expect tab.is_visible("{climbed.title()}: choose a tree")
  expect tab.is_visible("{(climbed.species.hops - kept).with_noun("hop", "hops")} to noon")
}
