import random
import test_tabs { BrowserTab, css, open_tab, wait }
import ./helpers {
  NoneKept, circle_until_noon, climb, come_near_noon, diary_rows, hole, hop, hops_of, laps_on,
  open_entry, open_inga, open_lens, open_quiet_tab, open_saved, open_tree, press_each, remark,
  route_of, tally,
}
import ./kept_page { KeptPages }
import ./rules/morning { Morning }
import ./rules/round { Hop }
import ./rules/samples { drinks_on_offer }
import ./rules/tree { grow }

with test_tabs, KeptPages = NoneKept {}

const button = "Take back"
const taken_back: List<Text> = ["Hop taken back.", "That was your one for this morning."]

fn in_reach(tab: BrowserTab) -> List<u8> {
  "ABCDEFGH".bytes.filter(letter => tab.is_visible(hole(letter)) and tab.is_enabled(hole(letter)))
}

fn expect_nothing_to_take_back(tab: BrowserTab) {
  before = (tally(tab), remark(tab))
  tab.press("u")
  expect tab.is_disabled(button) and (tally(tab), remark(tab)) == before
}

test "the button or U takes back the latest hop, once" {
  set_time_limit(120s)
  tab = open_inga(route: "BAG")
  expect tally(tab) == ["6:30", "56"]
  if each(true, false) { tab.click(button) } else { tab.press("u") }
  expect tally(tab) == ["6:20", "33"] and tab.is_visible("34 hops to noon")
  expect tab.is_disabled(hole('A')) and in_reach(tab) == "BGH".bytes
  wait(1m)
  expect remark(tab) == taken_back
  expect_nothing_to_take_back(tab)
  hop(tab, "H")
  expect tally(tab) == ["6:30", "53"] and remark(tab)[0] == "20 of 20 drops"
  expect_nothing_to_take_back(tab)
}

test "the sap goes back too" {
  tab = open_inga(route: "BC")
  expect tally(tab) == ["6:20", "19"]
  tab.click(button)
  hop(tab, "A")
  expect remark(tab)[0] == "23 of 25 drops"
  hop(tab, "B")
  expect remark(tab) == ["2 of 23 drops", "That took 2 hops, so it gains 1 drop a hop."]
  expect tally(tab)[1] == "35" and tab.is_visible("33 hops to noon")
}

test "the hole that she drank from is as if she had never come" {
  tab = open_inga(route: "BC")
  tab.click(button)
  hop(tab, "C")
  expect remark(tab) == ["9 of 20 drops", "A first taste. Come back to learn how fast it refills."]
}

test "there's nothing to take back at dawn, and taking back the first hop spends it" {
  tab = open_inga()
  expect_nothing_to_take_back(tab)
  hop(tab, "A")
  expect tally(tab) == ["6:10", "22"]
  tab.click(button)
  expect tally(tab) == ["6:00", "0"] and tab.is_visible("36 hops to noon")
  tab.reload()
  expect remark(tab) == taken_back
  hop(tab, "B")
  expect tally(tab) == ["6:10", "10"]
  expect_nothing_to_take_back(tab)
}

test "it stays taken back after a reload and in a new tab, but a new morning has its own" {
  first = open_inga(route: "BAG")
  first.click(button)
  first.reload()
  second = open_tab("/")
  for tab in [first, second] {
    expect tally(tab) == ["6:20", "33"] and tab.is_disabled(hole('A')) and remark(tab) == taken_back
    expect_nothing_to_take_back(tab)
  }

  afresh = each(first, second)
  climb(afresh, "Inga", "1")
  hop(afresh, "B")
  afresh.click(button)
  expect tally(afresh) == ["6:00", "0"] and remark(afresh) == taken_back
}

test "a tab that took a hop back doesn't get it again from one that played on" {
  first = open_inga(route: "BAG")
  second = open_tab("/")
  first.press("u")
  hop(second, "H")
  if each(false, true) { second.press("u") }
  first.reload()
  expect tally(first) == ["6:20", "33"] and remark(first) == taken_back
  expect_nothing_to_take_back(first)
}

test "a hop that's taken back in one tab isn't taken from another that has it" {
  first = open_inga(route: "BAG")
  second = open_tab("/")
  first.press("u")
  second.reload()
  expect tally(second) == ["6:30", "56"] and second.is_enabled(button)
}

test "a reloaded tab follows another that went on from its hops and took one back" {
  first = open_inga(route: "BA")
  second = open_tab("/")
  hop(second, "G")
  second.press("u")
  first.reload()
  expect tally(first) == ["6:20", "33"] and remark(first) == taken_back
  hop(second, "H")
  first.reload()
  expect tally(first) == ["6:30", "53"]
  expect_nothing_to_take_back(first)
}

test "a reloaded tab keeps its take-back, if the same hops were made in a separate morning" {
  (first, second) = (open_inga(), open_inga())
  hop(first, "A")
  hop(second, "AB")
  second.press("u")
  hop(second, each("", "H"))
  first.reload()
  expect remark(first)[0] == "22 of 25 drops" and tally(first) == ["6:10", "22"]
  first.click(button)
  expect tally(first) == ["6:00", "0"]
}

test "two tabs that began before any hop share a morning just if one took up the other's" {
  way = each("first visits", "links and a reload", "a link and a new tab")
  first = open_tab(if way == "first visits" { "/" } else { "/?tree=inga-1" })
  second = open_tab(if way == "links and a reload" { "/?tree=inga-1" } else { "/" })
  first.reload()
  hop(first, "<")
  hop(second, "<<")
  second.press("u")
  first.reload()
  expect tally(first)[0] == "6:10" and first.is_disabled(button) == (way == "a link and a new tab")
}

test "it's spent if a new tab took up that very morning, and took a hop back" {
  first = open_inga(route: "A")
  second = open_tab("/")
  hop(second, "B")
  second.press("u")
  first.reload()
  expect tally(first) == ["6:10", "22"]
  expect_nothing_to_take_back(first)
}

test "a morning whose only hop was taken back outlasts another tab's, and a link to its tree" {
  first = open_inga(route: "A")
  first.press("u")
  second = open_tab("/")
  _ = open_tree(each("inga-2", "cedro-7"))
  for tab in [first, second] {
    for address in ["/", "/?tree=inga-1"] {
      tab.visit(address)
      expect tab.is_visible("Inga 1: choose a tree") and remark(tab) == taken_back
    }
  }

  first.visit("/?tree=kapok-42")
  expect first.is_visible("60 hops to noon") and remark(first)[0] == "Pick a hole to drink from"
}

test "the diary and the replay have just the hops that stand" {
  set_time_limit(120s)
  tab = open_inga(route: "ABCDEFGHAB")
  hop(tab, "<")
  tab.click(button)
  expect tab.is_disabled(hole('B')) and tally(tab)[0] == "7:40"
  hop(tab, "CDEFGH" + "ABCDEFGH".repeat(2) + "ABCD")
  tab.click("Diary")
  expect diary_rows(tab) == ["Inga 1 | Mar 1, 2027 | 524 | 53 | 9 | 7 hops"]
  open_entry(tab, "Inga 1")
  open_lens(tab, "Replay")
  expect tab.attribute("Hop", "max") == "36"
  for made, letter in "ABCDEFGH".repeat(5).bytes[..36] {
    tab.type("Hop", "{made + 1}")
    expect tab.has_text(css(".leaf p"), " at {Char(letter)}, ")
  }
}

test "a rate that only the hop taken back showed is excused, in words that are true" {
  set_time_limit(120s)
  tab = open_inga(route: "BAB")
  expect remark(tab)[1] == "That took 2 hops, so it gains 1 drop a hop."
  tab.press("u")
  hop(tab, "HB")
  circle_until_noon(tab)
  expect tally(tab) == ["12:00", "56"]
  tab.click("See the noon map")
  expect_excused_at_b(tab)
  tab.reload()
  tab.click("See the noon map")
  expect_excused_at_b(tab)
  tab.click("Another Inga")
  tab.click("Diary")
  open_entry(tab, "Inga 1")
  expect_excused_at_b(tab)
}

test "an entry that was made when that excuse had other words has today's" {
  hops = `{"to_hole":1},{"to_hole":0},{"to_hole":7},{"to_hole":1}` + `,"circle_left"`.repeat(32)
  rest = `],"date":"2027-01-07","order":1,"drops":56,"score":0}`
  tab = open_inga()
  tab.store_file("diary/old", (`{"tree":{"species":"inga","seed":1},"hops":[` + hops + rest).bytes)
  tab.click("Diary")
  open_entry(tab, "Inga 1")
  expect_excused_at_b(tab)
}

// What the page showed at one drink, and whether that hop still stands.
data Seen { letter: u8, time: Text, has_shown_rate: Bool, stands: Bool = true }

// Each excuse is held to what its words say, given the drinks that the player saw before it.
fn is_true(excuse: Str, judged: Seen, earlier: [Seen]) -> Bool {
  lessons = earlier.filter(seen => seen.letter == judged.letter and seen.has_shown_rate)
  match excuse {
    "No earlier visit on this map had shown you its rate." => not lessons.any(seen => seen.stands)
    "Nothing in reach held more." => {
      made = earlier.filter(seen => seen.stands).flat_map(seen => hops_of("{Char(seen.letter)}"))
      offers = drinks_on_offer(grow(:inga, 1), made)
      offers.all((_, drops) => drops <= offers[Int(judged.letter - 'A')])
    }
    else => panic("say what makes this excuse true: {excuse}")
  }
}

// She keeps to the first two holes in reach, so that most of her returns are wasted.
test "every excuse is true of what the page showed, whichever hop was taken back" {
  set_time_limit(120s)
  undone = each(0..8)
  var rng = random.new(undone)
  tab = open_inga()
  var drinks = List<Seen>()
  for made in 0..10 {
    letter = in_reach(tab)[rng.below(2)]
    hop(tab, "{Char(letter)}")
    has_shown_rate = remark(tab)[1].contains("so it gains")
    drinks.push(Seen { letter, time: tally(tab)[0], has_shown_rate, stands: made != undone })
    if made == undone { tab.press("u") }
  }

  circle_until_noon(tab)
  tab.click("See the noon map")
  excused = tab.texts(css(".finding span")).filter(line => line.starts_with("Excused"))
  expect not excused.is_empty()
  for line in excused {
    at = drinks.find_where(seen => seen.stands and line.starts_with("Excused at {seen.time}:"))
      else panic("she had no drink then: {line}")
    expect is_true(line.cut_text(". ").1 else "", drinks[at], drinks[..at])
  }
}

fn expect_excused_at_b(tab: BrowserTab) {
  expect tab.is_visible("0 premature, 1 excused")
  expect tab.texts(css(".finding span")) == [
    "Excused at 6:40: 3 of 23 drops after 3 hops. No earlier visit on this map had shown you its rate.",
  ]
}

test "U does nothing, and isn't spent, while the diary, the help or the chooser is open" {
  tab = open_inga(route: "B")
  tab.press(each("d", "?", "t"))
  tab.press("u")
  expect tab.count(css("dialog")) == 1
  tab.press("escape")
  expect tally(tab) == ["6:10", "10"]
  tab.press("u")
  expect tally(tab) == ["6:00", "0"]
}

test "it does nothing, and isn't spent, while she's in the air" {
  set_time_limit(120s)
  tab = open_inga(route: "B")
  tab.set_reduced_motion(each(false, true))
  tab.press_in(hole('A'), "enter")
  wait(each(0ms, 200ms))
  tab.click(button)
  tab.key_down("u")
  wait(1s)

  // Nor does a key that's still held when she lands.
  tab.key_repeat("u")
  tab.key_up("u")
  expect tally(tab) == ["6:20", "33"]
  tab.press("u")
  expect tally(tab) == ["6:10", "10"] and tab.is_disabled(hole('B'))
}

test "at noon there's no button, and U does nothing" {
  tab = open_quiet_tab()
  come_near_noon(tab, laps_on(:inga, 1))
  expect tab.is_enabled(button)
  hop(tab, "D")
  tab.press("u")
  expect not tab.is_visible(button) and tally(tab) == ["12:00", "524"]
  tab.click("See the noon map")
  tab.press("u")
  expect tab.texts(css(".amount"))[1] == "524 drops"
}

test "the last hop but one of the longest morning can be taken back, and it's entered once" {
  set_time_limit(120s)
  tab = open_quiet_tab()
  finished = laps_on(:kapok, 99_999)
  come_near_noon(tab, finished)
  tab.click(button)
  expect tally(tab)[0] == "11:48" and tab.is_visible("2 hops to noon")
  hop(tab, route_of(finished.hops[58..]), tree: finished.tree)
  tab.click("Diary")
  expect diary_rows(tab).size == 1 and diary_rows(tab)[0].contains(" | 1,761 | ")
}

// The second has a hop that can't be made, so its latest is the one before that.
test "a morning that was saved before there was a button has its own hop to take back" {
  made = `{"to_hole":1},{"to_hole":0},{"to_hole":6}` + each("", `,{"to_hole":99}`)
  tab = open_saved(`{"tree":{"species":"inga","seed":1},"hops":[` + made + "]}")
  expect tally(tab) == ["6:30", "56"]
  tab.click(button)
  expect tally(tab) == ["6:20", "33"]
}

test "the keys still work once the button that had the focus is disabled" {
  set_time_limit(120s)
  tab = open_inga(route: "B")

  // Asking for a box moves the test to Chromium, whose handling of the focus is what matters.
  _ = tab.bounding_box(button)
  tab.press_in(button, "enter")
  press_each(tab, ["left"])
  expect remark(tab)[0] == "Round to the bromeliad"
}

test "the help mentions the button and its key, on a phone too" {
  tab = open_inga()
  tab.click("Help")
  expect tab.is_visible("Take back a hop")
  tab.resize(320, 480)
  expect tab.has_text(css("dialog p"), "the Take back button or the U key")
}

// Kapok 42 begins with holes in sight at the top level and at the bottom one. 1056 pixels is the
// narrowest window in which the tally lies beside the trunk.
test "on any screen, the button covers nothing and is well away from circling" {
  set_time_limit(120s)
  tab = open_tree(each("kapok-42", "kapok-99999"))
  var screens: List<(Int, Int)> = [(768, 1024), (1055, 600), (1056, 400), (1280, 800), (1920, 1080)]
  for short in [320, 360, 430] {
    for long in [480, 533, 568, 640, 740, 932] { screens.extend([(short, long), (long, short)]) }
  }

  for (width, height) in screens {
    tab.resize(width, height)
    box = tab.bounding_box(button)
    expect box.x >= 0.0 and box.x + box.width <= F64(width)
    expect box.y >= 0.0 and box.y + box.height <= F64(height)
    others = tab.bounding_boxes(css(".hole .target, header > *, .tally p > *, .controls"))
    expect others.size == 8 + 5 + 4 + 1 and not others.any(other => other.overlaps(box))
    circling = tab.bounding_boxes(css(".controls button"))
    expect circling.size == 2 and circling.all(it => it.y - (box.y + box.height) >= 48.0)
    expect not tab.overflows_horizontally(css(".tally"))
  }
}
