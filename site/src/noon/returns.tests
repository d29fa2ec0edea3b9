import random
import test_tabs { BrowserTab, css }
import ../helpers {
  NoneKept, circle_until_noon, hop, hops_of, in_reach, laps_on, open_entry, open_inga, open_lens,
  open_review, open_saved, remark, tally, whole_morning,
}
import ../kept_page { KeptPages }
import ../rules/samples { drinks_on_offer }
import ../rules/tree { grow }

with test_tabs, KeptPages = NoneKept {}

fn findings(tab: BrowserTab) -> List<Text> { tab.texts(css(".finding span")) }

fn expect_memory(tab: BrowserTab, figure: Str, tests: Str) {
  open_lens(tab, "Memory")
  expect tab.texts(css("[role=tab] strong"))[2] == figure and tab.is_visible(tests)
}

// At the last drink A held 5, B 6 and G 10. The second time, the morning is loaded just as the
// page saved it while such a return was still called premature.
test "the best drink in reach is counted, listed and drawn as excused, and isn't a slip" {
  tab = if each(true, false) {
    open_review(whole_morning("BAGFGHG", circling: '>'))
  } else {
    open_saved_earlier()
  }

  expect tab.is_visible("0 premature, 2 excused")
  expect tab.texts(css(".finding b")) == ["G", "G"]
  expect findings(tab) == [
    "Excused at 6:50: 10 of 23 drops after 2 hops. No earlier visit on this map had shown you its rate.",
    "Excused at 7:10: 10 of 23 drops after 2 hops. Nothing in reach held more.",
  ]
  expect tab.texts(css("[role=tab] strong"))[0] == "2"
  expect tab.texts(css(".caption")) == ["2 wasted"] and tab.count(css(".caption.bad")) == 0
  expect tab.count(css("[data-hole='6'] .excused")) == 2
  expect tab.count(css("[aria-label='Sap in hole G'] .excused")) == 2
  expect tab.has_text(css(".notes"), "and another hole in reach held more.")
  expect_memory(tab, "2+ hops", "1 visit was put to the test, and 0 slipped.")
  expect tab.has_text(css(".notes"), "Neither counts unless another hole in reach held more.")
}

fn open_saved_earlier() -> BrowserTab {
  drinks = `{"to_hole":1},{"to_hole":0},{"to_hole":6},{"to_hole":5},{"to_hole":6},{"to_hole":7},`
  hops = drinks + `{"to_hole":6}` + `,"circle_right"`.repeat(29)
  tab = open_saved(`{"tree":{"species":"inga","seed":1},"hops":[` + hops + `]}`)
  tab.click("See the noon map")
  tab
}

// At the last drink B, D and E each held 6.
test "a tie lets her off" {
  tab = open_review(whole_morning("BCEDECE", circling: '>'))
  expect tab.is_visible("0 premature, 3 excused")
  expect findings(tab)[2]
    == "Excused at 7:10: 6 of 22 drops after 2 hops. Nothing in reach held more."
  expect_memory(tab, "7+ hops", "2 visits were put to the test, and 0 slipped.")
}

// At the last drink C held 5 and D 4.
test "one more drop in reach makes a return premature, and a slip" {
  tab = open_review(whole_morning("BCDFDED", circling: '>'))
  expect findings(tab)[0]
    == "Premature at 7:10: 4 of 23 drops after 2 hops. You saw its rate at 6:50."
  expect_memory(tab, "1 hop", "2 visits were put to the test, and 1 slipped.")
}

test "going round and round makes every kind of wasted return" {
  tab = open_review(laps_on(:inga, 1))
  expect tab.texts(css(".amount"))[..2] == ["427 drops", "524 drops"]
  expect tab.is_visible("9 premature, 6 excused")
  expect findings(tab).count(line => line.ends_with("Nothing in reach held more.")) == 2
  expect_memory(tab, "7 hops", "17 visits were put to the test, and 9 slipped.")
}

// G held the most in reach too, but that reason isn't given.
test "each morning is judged by itself, even on a tree whose map was seen before" {
  set_time_limit(120s)
  tab = open_review(whole_morning("BAGHG", circling: '>'))
  expect findings(tab) == [
    "Excused at 6:50: 10 of 23 drops after 2 hops. No earlier visit on this map had shown you its rate.",
  ]
  first_review = tab.texts(css(".noon"))
  tab.click("This tree again")
  hop(tab, "BAGHG")
  circle_until_noon(tab, circling: '>')
  tab.click("See the noon map")

  // The first morning was loaded already finished, so only the second is entered and has a score.
  expect tab.texts(css(".noon"))
    == [first_review[0].replace("A hungry morning", "A hungry morning Score 0")]
}

fn expect_excused_at_b(tab: BrowserTab) {
  expect tab.is_visible("0 premature, 1 excused")
  expect findings(tab) == [
    "Excused at 6:40: 3 of 23 drops after 3 hops. No earlier visit on this map had shown you its rate.",
  ]
}

test "a rate that only the hop taken back showed is excused, in words that are true" {
  set_time_limit(120s)
  tab = open_inga(route: "BAB")
  expect remark(tab)[1] == "That took 2 hops, so it gains 1 drop a hop."
  tab.press("u")
  hop(tab, "HB")
  circle_until_noon(tab)
  expect tally(tab) == ["12:00", "56"]
  tab.click("See the noon map")
  expect_excused_at_b(tab)
  tab.reload()
  tab.click("See the noon map")
  expect_excused_at_b(tab)
  tab.click("Another Inga")
  tab.click("Diary")
  open_entry(tab, "Inga 1")
  expect_excused_at_b(tab)
}

test "an entry that was made when that excuse had other words has today's" {
  hops = `{"to_hole":1},{"to_hole":0},{"to_hole":7},{"to_hole":1}` + `,"circle_left"`.repeat(32)
  rest = `],"date":"2027-01-07","order":1,"drops":56,"score":0}`
  tab = open_inga()
  tab.store_file("diary/old", (`{"tree":{"species":"inga","seed":1},"hops":[` + hops + rest).bytes)
  tab.click("Diary")
  open_entry(tab, "Inga 1")
  expect_excused_at_b(tab)
}

// What the page showed at one drink, and whether that hop still stands.
data Seen { letter: u8, time: Text, has_shown_rate: Bool, stands: Bool = true }

// Each excuse is held to what its words say, given the drinks that the player saw before it.
fn is_true(excuse: Str, judged: Seen, earlier: [Seen]) -> Bool {
  lessons = earlier.filter(seen => seen.letter == judged.letter and seen.has_shown_rate)
  match excuse {
    "No earlier visit on this map had shown you its rate." => not lessons.any(seen => seen.stands)
    "Nothing in reach held more." => {
      made = earlier.filter(seen => seen.stands).flat_map(seen => hops_of("{Char(seen.letter)}"))
      offers = drinks_on_offer(grow(:inga, 1), made)
      offers.all((_, drops) => drops <= offers[Int(judged.letter - 'A')])
    }
    else => panic("say what makes this excuse true: {excuse}")
  }
}

// She keeps to the first two holes in reach, so that most of her returns are wasted.
test "every excuse is true of what the page showed, whichever hop was taken back" {
  set_time_limit(120s)
  undone = each(0..8)
  var rng = random.new(undone)
  tab = open_inga()
  var drinks = List<Seen>()
  for made in 0..10 {
    letter = in_reach(tab)[rng.below(2)]
    hop(tab, "{Char(letter)}")
    has_shown_rate = remark(tab)[1].contains("so it gains")
    drinks.push(Seen { letter, time: tally(tab)[0], has_shown_rate, stands: made != undone })
    if made == undone { tab.press("u") }
  }

  circle_until_noon(tab)
  tab.click("See the noon map")
  excused = findings(tab).filter(line => line.starts_with("Excused"))
  expect not excused.is_empty()
  for line in excused {
    at = drinks.find_where(seen => seen.stands and line.starts_with("Excused at {seen.time}:"))
      else panic("she had no drink then: {line}")
    expect is_true(line.cut_text(". ").1 else "", drinks[at], drinks[..at])
  }
}
