import test_tabs { BrowserTab, css }
import ../helpers { berries, bromeliad, butterfly, hop, open_noon_after, snail }

with test_tabs

fn findings(tab: BrowserTab) -> List<Text> { tab.texts(css(".finding span")) }

test "each morning is judged by itself, even on a tree whose map was seen before" {
  set_time_limit(120s)
  tab = open_noon_after("BAGHG")
  expect findings(tab) == [
    "Excused at 6:50: 10 of 23 drops after 2 hops. Nothing this morning had shown you its rate.",
  ]
  first_review = tab.texts(css(".noon"))
  tab.set_frame_rate(8)
  tab.store(:local, "sound", "false")
  tab.click("This tree again")
  hop(tab, [snail, butterfly, bromeliad, berries, bromeliad])
  for _ in 5..36 { hop(tab, ["Circle right"]) }
  tab.click("See the noon map")
  expect tab.texts(css(".noon")) == first_review
}
