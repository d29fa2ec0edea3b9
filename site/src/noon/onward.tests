import test_tabs
import ../helpers { NoneKept, open_review, tally, worked_morning }
import ../kept_page { KeptPages }

with test_tabs, KeptPages = NoneKept {}

test "after noon, she can climb the same tree or another" {
  tab = open_review(worked_morning)
  is_same = each(true, false)
  tab.click(if is_same { "This tree again" } else { "Another Inga" })
  expect tally(tab) == ["6:00", "0"]
  expect tab.is_visible("Inga 1: choose a tree") == is_same
}

test "a challenge has the total and a link to the tree" {
  tab = open_review(worked_morning)
  tab.click("Challenge a friend")
  copied = tab.copied() else ""
  expect copied.starts_with("I drank 187 drops on Inga 1.") and copied.ends_with("/?tree=inga-1")
}
