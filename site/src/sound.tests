import test_tabs { open_tab }
import ./helpers { NoneKept, hop, tally }
import ./kept_page { KeptPages }

with test_tabs, KeptPages = NoneKept {}

test "she can drink with the sound on, and it stays off once it's been turned off" {
  set_time_limit(120s)
  tab = open_tab("/?tree=inga-1")
  hop(tab, "H", by: :click)
  expect tally(tab) == ["6:10", "20"]
  expect tab.attribute("Sound", "aria-pressed") == "true"
  tab.click("Sound")
  tab.reload()
  expect tab.attribute("Sound", "aria-pressed") == "false"
}
