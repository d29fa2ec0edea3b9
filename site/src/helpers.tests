// Steps that the page tests share. Most play Inga 1, whose holes are these, from left to right.
//
//     hole  side  place                 rate  capacity  at dawn
//     A     0     below the butterfly   1     25        21
//     B     1     below the snail       1     23        9
//     C     3     above the frog        1     20        7
//     D     4     below the orchid      2     23        16
//     E     5     below the cobweb      3     22        9
//     F     6     below the fern        1     26        8
//     G     8     above the bromeliad   5     23        17
//     H     9     below the berries     7     20        20
import json
import test_tabs { BrowserTab, css, open_blank_tab, open_tab, wait }
import ./kept_page { KeptPages }
import ./rules/entry { Entry }
import ./rules/morning { Morning, TreeName }
import ./rules/round { Hop }
import ./rules/samples { laps }
import ./rules/tree { Seed, Species, grow }

pub const butterfly = "Hole below the butterfly"
pub const snail = "Hole below the snail"
pub const bromeliad = "Hole above the bromeliad"
pub const berries = "Hole below the berries"

// A page test's Back always loads the page. test/back-button.mjs tries the ones that are kept.
pub data NoneKept {}

pub NoneKept is KeptPages {
  fn listen(self) {}
  fn discard_all(self) {}
}

pub fn open_inga() -> BrowserTab { open_tree("inga-1") }

pub fn open_tree(code: Str) -> BrowserTab {
  tab = open_tab("/?tree={code}")
  tab.set_frame_rate(8)

  // Sound needs a real browser, which is much slower than the simulated one.
  tab.store(:local, "sound", "false")
  tab
}

pub fn hop(tab: BrowserTab, targets: [Str]) {
  for target in targets {
    tab.click(target)
    wait(1s)
  }
}

// The time of day, and the drops drunk.
pub fn tally(tab: BrowserTab) -> List<Text> { tab.texts(css(".tally strong")) }

pub fn remark(tab: BrowserTab) -> List<Text> { tab.texts(css(".remark > *")) }

// Plays a morning that was worked out by hand, and then circles until noon.
//
//     hop    1   2   3   4   5   6   7   8   9   10  11  12
//     hole   A   H   A   G   H   A   B   H   G   H   G   H
//     drops  22  20  2   23  20  3   16  20  23  14  10  14
pub fn play_until_noon(tab: BrowserTab) {
  hop(tab, [butterfly, berries, butterfly, bromeliad, berries, butterfly])
  hop(tab, [snail, berries, bromeliad, berries, bromeliad, berries])
  for _ in 12..36 { hop(tab, ["Circle left"]) }
}

// Opens the review of that same morning. It's loaded from storage, which is far quicker than play.
pub fn open_noon() -> BrowserTab {
  drinks = [0, 7, 0, 6, 7, 0, 1, 7, 6, 7, 6, 7].map(hole => Hop.to_hole(hole))
  hops = drinks + List.filled(24, Hop.circle_left)
  open_review(Morning { tree: TreeName { species: :inga, seed: 1 }, hops })
}

// Opens the review of a morning on Inga 1, in which she drinks at the holes with these letters and
// then circles right until noon.
pub fn open_noon_after(letters: Str) -> BrowserTab {
  drinks = letters.bytes.map(letter => Hop.to_hole(Int(letter - 'A')))
  hops = drinks + List.filled(36 - drinks.size, Hop.circle_right)
  open_review(Morning { tree: TreeName { species: :inga, seed: 1 }, hops })
}

pub fn open_review(finished: Morning) -> BrowserTab {
  tab = open_blank_tab()
  tab.store(:local, "morning", json.encode(finished))
  tab.visit("/")
  tab.click("See the noon map")
  tab
}

pub fn open_lens(tab: BrowserTab, title: Str) { tab.click(css("[role=tab] span", text: title)) }

pub fn laps_on(species: Species, seed: Seed) -> Morning {
  Morning { tree: TreeName { species, seed }, hops: laps(species) }
}

// B, C, D, F, D, E, D on Inga 1, and then circling right until noon.
pub fn short_morning() -> Morning {
  drinks = [1, 2, 3, 5, 3, 4, 3].map(hole => Hop.to_hole(hole))
  Morning { ..laps_on(:inga, 1), hops: drinks + List.filled(29, Hop.circle_right) }
}

pub fn open_quiet_tab() -> BrowserTab {
  tab = open_blank_tab()
  tab.set_frame_rate(8)
  tab.store(:local, "sound", "false")
  tab
}

// Loads the tab with all but the last hop of this morning.
pub fn come_near_noon(tab: BrowserTab, finished: Morning) {
  nearly = json.encode(Morning { ..finished, hops: finished.hops[..finished.hops.size - 1] })
  tab.store(:local, "morning", nearly)
  tab.store(:session, "tab-morning", nearly)
  tab.visit("/")
}

// Enter is used, since a click on a hole would need Chromium.
pub fn make_last_hop(tab: BrowserTab, finished: Morning) {
  tree = grow(finished.tree.species, finished.tree.seed)
  target = match finished.hops[finished.hops.size - 1] {
    :to_hole(hole) => "Hole {tree.place_of(hole)}"
    :circle_left => "Circle left"
    :circle_right => "Circle right"
  }

  tab.press_in(target, "enter")
  wait(1s)
}

pub fn finish(tab: BrowserTab, finished: Morning) {
  come_near_noon(tab, finished)
  make_last_hop(tab, finished)
}

// Opens the noon map, and returns its score and what it says of the diary's earlier entries.
pub fn noon_news(tab: BrowserTab) -> List<Text> {
  tab.click("See the noon map")
  tab.texts(css(".entered > *"))
}

// Stores these as another tab would, in this order, which is far quicker than finishing them.
pub fn store_entries(tab: BrowserTab, entries: [Entry]) {
  for order, entry in entries {
    tab.store_file("diary/{order}", json.encode(Entry { ..entry, order }).bytes)
  }
}

// Each row of the open diary, with a bar between its cells.
pub fn diary_rows(tab: BrowserTab) -> List<Text> {
  tab.texts(css(".mornings tbody tr > *")).chunks(6).map(cells => cells.join(" | "))
}

// Opens the review of the only entry for this tree.
pub fn open_entry(tab: BrowserTab, tree: Str) { tab.click(css(".mornings button", text: tree)) }

pub fn diary_trees(tab: BrowserTab) -> List<Text> { tab.texts(css(".mornings strong")) }
