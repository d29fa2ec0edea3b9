import test_tabs { css }
import ./helpers { NoneKept, open_inga }
import ./kept_page { KeptPages }

with test_tabs, KeptPages = NoneKept {}

test "the help mentions Take back and its key, on a phone too" {
  tab = open_inga()
  tab.click("Help")
  expect tab.is_visible("Take back a hop")
  tab.resize(320, 480)
  expect tab.has_text(css("dialog p"), "the Take back button or the U key")
}

test "the help mentions the diary and its key" {
  tab = open_inga()
  tab.click("Help")
  expect tab.has_text(css("dialog p"), "goes in your diary") and tab.is_visible("Open your diary")
}
