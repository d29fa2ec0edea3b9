// Steps that the page tests share. Most play Inga 1, whose holes are these, from left to right.
//
//     hole  side  place                 rate  capacity  at dawn
//     A     0     below the butterfly   1     25        21
//     B     1     below the snail       1     23        9
//     C     3     above the frog        1     20        7
//     D     4     below the orchid      2     23        16
//     E     5     below the cobweb      3     22        9
//     F     6     below the fern        1     26        8
//     G     8     above the bromeliad   5     23        17
//     H     9     below the berries     7     20        20
//
// A route has a sign for each hop: a hole's letter on the noon map, or "<" or ">" for circling.
import json
import random
import test_tabs { BrowserTab, css, open_blank_tab, wait }
import ./kept_page { KeptPages }
import ./rules/entry { Entry }
import ./rules/morning { Morning }
import ./rules/review { letter_of }
import ./rules/round { Hop }
import ./rules/samples { laps, wandering }
import ./rules/tree { Seed, Species, grow }
import ./rules/tree_name { TreeName }

// Each is at or next to a width where the layout changes.
pub const widths = [320, 390, 480, 481, 640, 768, 769, 1024, 1280]

pub const inga_1 = TreeName { species: :inga, seed: 1 }

pub fn hops_of(route: Str) -> List<Hop> {
  route.bytes.map(sign => match sign {
    '<' => Hop.circle_left
    '>' => Hop.circle_right
    else => Hop.to_hole(Int(sign - 'A'))
  })
}

pub fn route_of(hops: [Hop]) -> Text {
  signs = hops.map(made => match made {
    :circle_left => "<"
    :circle_right => ">"
    :to_hole(index) => letter_of(index)
  })

  signs.join("")
}

// She follows the route, and then circles until noon.
pub fn whole_morning(route: Str, circling: u8 = '<', tree: TreeName = inga_1) -> Morning {
  Morning { tree, hops: hops_of(route.pad_end(tree.species.hops, fill: circling)) }
}

pub fn laps_on(species: Species, seed: Seed) -> Morning {
  Morning { tree: TreeName { species, seed }, hops: laps(species) }
}

// These drinks were worked out by hand.
//
//     hop    1   2   3   4   5   6   7   8   9   10  11  12
//     hole   A   H   A   G   H   A   B   H   G   H   G   H
//     drops  22  20  2   23  20  3   16  20  23  14  10  14
pub const worked_morning = whole_morning("AHAGHABHGHGH")

pub const short_morning = whole_morning("BCDFDED", circling: '>')

// The test runs once for each species, with a morning that stops at or next to dawn or noon.
pub fn each_edge_morning() -> Morning {
  played = TreeName { species: each(Species.inga, :cedro, :kapok), seed: 7 }
  noon = played.species.hops
  var rng = random.new(played.seed)
  made = wandering(grow(played.species, played.seed), rng.bytes(each(0, 1, noon - 1, noon))).hops
  Morning { tree: played, hops: made }
}

// A page test's Back always loads the page. test/back-button.mjs tries the ones that are kept.
pub data NoneKept {}

pub NoneKept is KeptPages {
  fn listen(self) {}
  fn discard_all(self) {}
}

// Sound needs a real browser, which is much slower than the simulated one.
pub fn open_quiet_tab() -> BrowserTab {
  tab = open_blank_tab()
  tab.set_frame_rate(8)
  tab.store(:local, "sound", "false")
  tab
}

pub fn open_tree(code: Str) -> BrowserTab {
  tab = open_quiet_tab()
  tab.visit("/?tree={code}")
  tab
}

// Opens Inga 1, and follows the route.
pub fn open_inga(route: Str = "") -> BrowserTab {
  tab = open_tree("inga-1")
  hop(tab, route)
  tab
}

// Loads the page with this saved as the latest morning, which is far quicker than playing it.
pub fn open_saved(saved: Str, address: Str = "/") -> BrowserTab {
  tab = open_quiet_tab()
  tab.store(:local, "morning", saved)
  tab.visit(address)
  tab
}

pub fn open_review(finished: Morning) -> BrowserTab {
  tab = open_saved(json.encode(finished))
  tab.click("See the noon map")
  tab
}

// The label of the hole with this letter.
pub fn hole(letter: u8, tree: TreeName = inga_1) -> Text {
  "Hole {grow(tree.species, tree.seed).place_of(Int(letter - 'A'))}"
}

// A click on a hole moves the test to Chromium, which is much slower than the simulated browser.
pub type Press = enter | click

pub fn hop(tab: BrowserTab, route: Str, tree: TreeName = inga_1, by: Press = :enter) {
  for sign in route.bytes {
    target = match sign {
      '<' => "Circle left"
      '>' => "Circle right"
      else => hole(sign, tree: tree)
    }

    if by == :click { tab.click(target) } else { tab.press_in(target, "enter") }
    wait(1s)
  }
}

pub fn circle_until_noon(tab: BrowserTab, circling: u8 = '<') {
  clock = tab.texts(css(".clock span"))[0]
  left = clock.cut(' ').0.to_int() else panic("the clock says {clock}")
  hop(tab, "{Char(circling)}".repeat(left))
}

// Loads the tab with all but the last hop of this morning.
pub fn come_near_noon(tab: BrowserTab, finished: Morning) {
  nearly = json.encode(Morning { ..finished, hops: finished.hops[..finished.hops.size - 1] })
  tab.store(:local, "morning", nearly)
  tab.store(:session, "tab-morning", nearly)
  tab.visit("/")
}

pub fn finish(tab: BrowserTab, finished: Morning) {
  come_near_noon(tab, finished)
  hop(tab, route_of(finished.hops[finished.hops.size - 1..]), tree: finished.tree)
}

pub fn press_each(tab: BrowserTab, keys: [Str]) {
  for key in keys {
    tab.press(key)
    wait(1s)
  }
}

// Opens the chooser and fills it in.
pub fn choose_tree(tab: BrowserTab, species: Str, number: Str) {
  tab.press("t")
  tab.click(css(".kind strong", text: species))
  tab.type("Tree number", number)
}

pub fn climb(tab: BrowserTab, species: Str, number: Str) {
  choose_tree(tab, species, number)
  tab.click("Climb it")
}

// The time of day, and the drops drunk.
pub fn tally(tab: BrowserTab) -> List<Text> { tab.texts(css(".tally strong")) }

pub fn remark(tab: BrowserTab) -> List<Text> { tab.texts(css(".remark > *")) }

// The letters of the holes that she can hop to, on Inga 1.
pub fn in_reach(tab: BrowserTab) -> List<u8> {
  "ABCDEFGH".bytes.filter(letter => tab.is_visible(hole(letter)) and tab.is_enabled(hole(letter)))
}

pub fn open_lens(tab: BrowserTab, title: Str) { tab.click(css("[role=tab] span", text: title)) }

// Opens the noon map, and returns its score and what it says of the diary's earlier entries.
pub fn noon_news(tab: BrowserTab) -> List<Text> {
  tab.click("See the noon map")
  tab.texts(css(".entered > *"))
}

// Stores these as another tab would, in this order, which is far quicker than finishing them.
pub fn store_entries(tab: BrowserTab, entries: [Entry]) {
  for order, entry in entries {
    tab.store_file("diary/{order}", json.encode(Entry { ..entry, order }).bytes)
  }
}

// Each row of the open diary, with a bar between its cells.
pub fn diary_rows(tab: BrowserTab) -> List<Text> {
  tab.texts(css(".mornings tbody tr > *")).chunks(6).map(cells => cells.join(" | "))
}

pub fn diary_trees(tab: BrowserTab) -> List<Text> { tab.texts(css(".mornings strong")) }

// Opens the review of the only entry for this tree.
pub fn open_entry(tab: BrowserTab, tree: Str) { tab.click(css(".mornings button", text: tree)) }

pub const taken_back: List<Text> = ["Hop taken back.", "That was your one for this morning."]

pub fn expect_nothing_to_take_back(tab: BrowserTab) {
  before = (tally(tab), remark(tab))
  tab.press("u")
  expect tab.is_disabled("Take back") and (tally(tab), remark(tab)) == before
}
