import test_tabs { BrowserTab, css, wait }
import ./helpers {
  NoneKept, circle_until_noon, climb, come_near_noon, hole, hop, laps_on, open_inga, open_quiet_tab,
  open_review, press_each, remark, tally,
}
import ./kept_page { KeptPages }
import ./rules/morning { Morning }

with test_tabs, KeptPages = NoneKept {}

const unsaved = "Your changes couldn't be saved on this device."
const lost_inga = "Your finished morning on Inga 1 couldn't be added to your diary."

fn open_phone() -> BrowserTab {
  tab = open_quiet_tab()
  tab.add_touch_screen()
  tab.resize(360, 640)
  tab
}

fn finish_unsaved(tab: BrowserTab) {
  come_near_noon(tab, laps_on(:inga, 1))
  tab.set_storage_full(true)
  hop(tab, "D")
}

test "the game goes on when nothing can be saved" {
  tab = open_inga()
  tab.set_storage_full(true)
  hop(tab, "HB")
  expect tally(tab) == ["6:20", "31"]
}

test "on a phone that can't save, she can read the rate and press everything" {
  set_time_limit(120s)
  tab = open_phone()
  tab.set_storage_full(true)
  tab.visit("/?tree=inga-1")
  hop(tab, "BAB", by: :click)
  expect tab.is_visible(unsaved) and remark(tab)[1] == "That took 2 hops, so it gains 1 drop a hop."
  expect not tab.bounding_box(css("[role=alert]", showing: unsaved))
    .overlaps(tab.bounding_box(css(".remark span")))
  (target, time) = each(
    ("Circle left", "6:40"),
    ("Circle right", "6:40"),
    ("Take back", "6:20"),
    (hole('A'), "6:40"),
    (hole('C'), "6:40"),
    (hole('H'), "6:40"),
  )
  tab.tap(target)
  wait(1s)
  expect tally(tab)[0] == time and tab.is_visible(unsaved)
}

test "the report of a refused entry names its tree, and leaves the next morning in sight" {
  set_time_limit(120s)
  tab = open_phone()
  finish_unsaved(tab)
  expect tab.is_visible(lost_inga)
  climb(tab, "Cedro", "7")
  hop(tab, "<")
  expect tab.is_visible(lost_inga) and tally(tab) == ["6:08", "0"]
  expect not tab.bounding_box(css("[role=alert]", showing: lost_inga))
    .overlaps(tab.bounding_box(css(".tally")))
  tab.tap("Take back")
  expect tally(tab) == ["6:00", "0"]
}

test "each notice stays until it's dismissed, and the keys then still work" {
  set_time_limit(120s)
  tab = open_phone()
  finish_unsaved(tab)
  climb(tab, "Cedro", "7")
  wait(1m)
  expect tab.texts(css(".notice span")) == [unsaved, lost_inga]
  tab.tap(css(".notice + .notice button"))
  expect tab.texts(css(".notice span")) == [unsaved]
  tab.tap("Dismiss")
  press_each(tab, ["left"])
  expect tally(tab)[0] == "6:08" and tab.count(css(".notice")) == 0
}

test "a failure to save is reported until saving works, and again if it then fails" {
  tab = open_inga()
  setting = each("Circle left", "Sound")
  for is_dismissed in [false, true, false] {
    tab.set_storage_full(true)
    tab.click(setting)
    wait(1s)
    expect tab.is_visible(unsaved)
    if is_dismissed { tab.click("Dismiss") }
    tab.set_storage_full(false)
    tab.click(setting)
    wait(1s)
    expect not tab.is_visible(unsaved)
  }
}

test "an entry that's found to be missing is reported in sight, under its own tree's name" {
  set_time_limit(120s)
  tab = open_review(Morning { ..laps_on(:inga, 1), entry_id: "missing" })
  if each(true, false) { tab.scroll_by(css(".map"), 0.0, 600.0) } else { climb(tab, "Cedro", "7") }
  wait(3s)
  expect tab.texts(css(".notice span")) == [lost_inga] and tab.bounding_box(css(".notice")).y > -1.0
}

const controls = "button:not([role=alert] *), input"

fn expect_clear(tab: BrowserTab, notice_count: Int, parts: Str) {
  for (width, height) in [
    (360, 640), (640, 360), (390, 800), (768, 1024), (1056, 640), (1920, 1080),
  ] {
    tab.resize(width, height)
    shown = tab.bounding_boxes(css("[role=alert], .toast"))
    others = tab.bounding_boxes(css(parts))
    expect shown.size == notice_count and others.size >= 4
    expect not shown.any(notice => others.any(other => other.overlaps(notice)))
    for box in shown + if height >= 640 and tab.is_visible(css(".play")) { others } else { [] } {
      expect box.x >= 0.0 and box.x + box.width <= F64(width)
      expect box.y >= 0.0 and box.y + box.height <= F64(height)
    }
  }
}

// Kapok 42 begins with holes in sight at the top level and at the bottom one.
test "on any screen, at any point in a morning, the notices about saving cover nothing" {
  set_time_limit(120s)
  game = "{controls}, .hole .target, .tally p, .remark"
  tab = open_phone()
  finish_unsaved(tab)
  expect_clear(tab, 2, game)
  tab.press_in("See the noon map", "enter")
  expect_clear(tab, 2, controls)
  tab.press_in("This tree again", "enter")
  circle_until_noon(tab)
  wait(3s)
  climb(tab, "Kapok", "42")
  expect_clear(tab, 3, game)
  hop(tab, "<")
  expect_clear(tab, 3, game)
}

test "the report of a refused entry is hidden by nothing, and doesn't cover the way to the map" {
  set_time_limit(120s)
  tab = open_quiet_tab()
  finish_unsaved(tab)
  for (width, height) in [(320, 480), (568, 320), (1280, 800)] {
    tab.resize(width, height)
    report = tab.bounding_box(css(".notice", showing: lost_inga))
    others = tab.bounding_boxes(css("header button, .controls button"))
      + [tab.bounding_box(css(".notice", showing: "couldn't be saved"))]
    expect report.x >= 0.0 and report.x + report.width <= F64(width)
    expect others.size == 6 and not others.any(other => other.overlaps(report))
  }
}
