import test_tabs { BrowserTab, css, wait }
import ../helpers { NoneKept, open_lens, open_review, worked_morning }
import ../kept_page { KeptPages }

with test_tabs, KeptPages = NoneKept {}

fn open_replay() -> BrowserTab {
  tab = open_review(worked_morning)
  open_lens(tab, "Replay")
  tab
}

test "the slider shows every hole's sap after that hop, and what was out of sight" {
  tab = open_replay()
  expect tab.is_visible("She's at the butterfly.")
  tab.type("Hop", "4")
  expect tab.texts(css(".caption")) == [
    "1 of 25", "13 of 23", "11 of 20", "23 of 23", "21 of 22", "12 of 26", "0 of 23", "14 of 20",
  ]
  expect tab.attribute(css("[data-hole='7'] .sap"), "stroke-dasharray") == "14 20"
  expect tab.is_visible("6:40, with 67 drunk")
  expect tab.is_visible("She drinks 23 of 23 at G, above the bromeliad.")
  latest = stride(Spot { side: 0, level: 1 }, Spot { side: 8, level: 7 })
  expect tab.count(css(".trail[opacity='0.8'][d='{latest}']")) == 2
  for side in 0..10 {
    expect (tab.count(css(".unseen[x='{side * 100}']")) > 0) == (1 <= side <= 5)
  }
}

test "a hop over the map's edge is drawn at both ends" {
  expect stride(Spot { side: 0, level: 1 }, Spot { side: 8, level: 7 })
    == "M-950 441l-200 -330M50 441l-200 -330M1050 441l-200 -330"
}

test "playing stops at noon, starts again from dawn, and gives way to the slider" {
  tab = open_replay()
  tab.click("Play")
  wait(40s)
  expect tab.is_visible("12:00, with 187 drunk")
  tab.click("Play")
  wait(1s)
  expect tab.value("Hop") == "2" and tab.is_visible("Pause")
  tab.type("Hop", "9")
  wait(5s)
  expect tab.value("Hop") == "9" and tab.is_visible("Play")
}

test "Grandmother's morning ends at the total that she's credited with" {
  tab = open_replay()
  tab.click("Grandmother's")
  tab.type("Hop", "36")
  expect tab.is_visible("12:00, with 610 drunk") and tab.is_visible("610 drops")
}
