import test_tabs { BrowserTab, css }
import ../helpers {
  NoneKept, diary_rows, finish, laps_on, noon_news, open_inga, open_quiet_tab, short_morning,
  store_entries,
}
import ../kept_page { KeptPages }
import ../rules/samples { sample_entry }

with test_tabs, KeptPages = NoneKept {}

// The count, the chart's figures, and then the rest of what the diary says of a species.
fn trend(tab: BrowserTab, species: Str) -> List<Text> {
  within = ".trend[aria-label={species}]"
  [".title p", ".score", "dd", ".luck"].map(part => tab.texts(css("{within} {part}")).join(", "))
}

test "each species has its own figures, and the average and memory are of the last five" {
  set_time_limit(120s)
  tab = open_quiet_tab()
  for seed in 1..=7 {
    finish(tab, laps_on(:inga, seed))
    expect noon_news(tab).has("Your best Inga yet.") == (seed == 2)
  }

  inga: List<Text> = [
    "7 first climbs",
    "53, 76, 68, 64, 73, 53, 71",
    "76, on Inga 2, 65, of the last 5, 7 hops, baby: 3 hops",
    "",
  ]
  tab.click("Diary")
  expect tab.texts(css(".trend h3")) == ["Inga"] and trend(tab, "Inga") == inga
  expect tab.attribute(css(".trend polyline"), "points")
    == "20.0,47 60.0,24 100.0,32 140.0,36 180.0,27 220.0,47 260.0,29"

  finish(tab, laps_on(:cedro, 1))
  tab.click("Diary")
  expect diary_rows(tab)[0].starts_with("Cedro 1 | Mar 1, 2027 | 961 | 50 |")
  expect tab.texts(css(".trend h3")) == ["Inga", "Cedro"] and trend(tab, "Inga") == inga
  expect trend(tab, "Cedro")[..2] == ["1 first climb", "50"]
}

test "the earlier of two equal scores is the best" {
  set_time_limit(120s)
  tab = open_quiet_tab()
  for seed in [6, 1] { finish(tab, laps_on(:inga, seed)) }
  tab.click("Diary")
  expect diary_rows(tab)[1].starts_with("Inga 6 | Mar 1, 2027 | 569 | 53 |")
  expect trend(tab, "Inga")[2].starts_with("53, on Inga 6, 53,")
}

test "repeats change none of a species' figures" {
  set_time_limit(120s)
  tab = open_quiet_tab()
  for morning in [short_morning, laps_on(:inga, 1), laps_on(:inga, 1)] {
    finish(tab, morning)
    tab.click("Diary")
    expect trend(tab, "Inga") == [
      "1 first climb",
      "0",
      "0, on Inga 1, 0, so far, 1 hop, baby: 3 hops",
      "You did no better than luck.",
    ]
  }

  finish(tab, laps_on(:inga, 2))
  tab.click("Diary")
  expect trend(tab, "Inga")
    == ["2 first climbs", "0, 76", "76, on Inga 2, 38, so far, 7 hops, baby: 3 hops", ""]
}

test "a long chart still has every score" {
  set_time_limit(120s)
  tab = open_quiet_tab()
  tab.visit("/")
  store_entries(tab, List.filled_by(41, i => sample_entry(:inga, i + 1, score: i)))
  tab.click("Diary")
  points = (tab.attribute(css(".trend polyline"), "points") else "").split(' ').list()
  expect points.size == 41 and points[0] == "3.4,100" and points[40] == "276.6,60"
}

test "the chart gives up its figures after 12 climbs, and its dots after 40" {
  set_time_limit(120s)
  (climbs, dots, labeled) = each((12, 12, 12), (13, 13, 0), (40, 40, 0), (41, 0, 0))
  tab = open_inga()
  store_entries(tab, List.filled_by(climbs, i => sample_entry(:inga, i + 1, score: i)))
  tab.click("Diary")
  expect tab.count(css(".trend polyline")) == 1 and tab.count(css(".trend circle")) == dots
  expect tab.texts(css(".trend .score")) == List.filled_by(labeled, i => "{i}")
}
