import json
import test_tabs { BrowserTab, css, open_tab, wait }
import ../helpers {
  NoneKept, come_near_noon, finish, hop, laps_on, noon_news, open_quiet_tab, short_morning, tally,
}
import ../kept_page { KeptPages }

with test_tabs, KeptPages = NoneKept {}

const loss = "Your finished morning on Inga 1 couldn't be added to your diary."

// The key of the entry for the morning that the tab has finished.
fn entry_key(tab: BrowserTab) -> Text {
  saved = json.decode<Morning>(tab.stored(:session, "tab-morning") else "")
  "diary/{saved.entry_id else panic("the morning has no entry")}"
}

test "the last hop stores an entry, with the local date, before the map is opened" {
  tab = open_quiet_tab()

  // It's 09:00 on March 1 in Greenwich.
  (zone, date) = each(("UTC", "2027-03-01"), ("Pacific/Honolulu", "2027-02-28"))
  tab.set_time_zone(zone)
  finish(tab, laps_on(:inga, 1))
  entry = json.decode<Entry>(tab.stored_file(entry_key(tab))?.text() else "")
  expect entry.tree.title() == "Inga 1" and entry.hops == laps_on(:inga, 1).hops
  expect "{entry.date}" == date and entry.drops == 524 and entry.score == 53
}

test "an entered morning's review has its score, after a reload and in a new tab too" {
  tab = open_quiet_tab()
  finish(tab, laps_on(:inga, 1))
  expect noon_news(tab) == ["Score 53"]
  expect tab.texts(css(".amount")) == ["427 drops", "524 drops", "610 drops"]
  tab.reload()
  expect noon_news(tab) == ["Score 53"] and noon_news(open_tab("/")) == ["Score 53"]
  wait(5s)
  expect not tab.is_visible(loss)
}

test "an entry that the browser refuses is reported, and the review still opens" {
  tab = open_quiet_tab()
  come_near_noon(tab, laps_on(:inga, 1))
  tab.set_storage_full(true)
  hop(tab, "D")
  expect tab.is_visible(loss) and tally(tab) == ["12:00", "524"]
  expect noon_news(tab).is_empty() and tab.has_text(css("h3"), "9 premature")
  wait(1m)
  expect tab.is_visible(loss)
}

test "an entry that never reached the disk is reported after a reload, and isn't made again" {
  tab = open_quiet_tab()
  finish(tab, laps_on(:inga, 1))
  tab.store_file(entry_key(tab), none)
  tab.reload()
  wait(3s)
  expect tab.is_visible(loss) and tab.stored_file(entry_key(tab)) is none
}

test "only a first climb that beats those before it is the best yet" {
  set_time_limit(120s)
  tab = open_quiet_tab()
  var said = List<List<Text>>()
  for seed in [6, 1, 2, 3] {
    finish(tab, laps_on(:inga, seed))
    said.push(noon_news(tab))
  }

  expect said.map(news => news.join(", "))
    == ["Score 53", "Score 53", "Score 76, Your best Inga yet.", "Score 68"]
}

test "a repeat says which climb it is, and the best total before it" {
  set_time_limit(120s)
  tab = open_quiet_tab()
  finish(tab, short_morning)
  expect noon_news(tab) == ["Score 0"]
  finish(tab, laps_on(:inga, 1))
  expect noon_news(tab) == ["Score 53", "Climb 2 of this tree. Your best before was 83 drops."]
  finish(tab, laps_on(:inga, 1))
  expect noon_news(tab) == ["Score 53", "Climb 3 of this tree. Your best before was 524 drops."]
}

test "two tabs that finish the same hops each have an entry, and keep it after a reload" {
  set_time_limit(120s)
  (first, second) = (open_quiet_tab(), open_quiet_tab())
  for tab in [first, second] { come_near_noon(tab, laps_on(:inga, 1)) }
  for tab in [first, second] { hop(tab, "D") }
  for _ in 0..2 {
    expect noon_news(first) == ["Score 53"]
    expect noon_news(second)[1] == "Climb 2 of this tree. Your best before was 524 drops."
    first.reload()
    second.reload()
  }
}
