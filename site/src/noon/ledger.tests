import test_tabs { BrowserTab, css }
import ../helpers { NoneKept, open_review, worked_morning }
import ../kept_page { KeptPages }
import ../rules/morning { Morning }
import ../rules/rivals
import ../rules/tree { grow }
import ../rules/tree_name { TreeName }

with test_tabs, KeptPages = NoneKept {}

test "the table gives each hole's figures, and can be sorted" {
  tab = open_review(worked_morning)
  expect tab.texts(css("tbody tr > *"))[..5] == ["A, below the butterfly", "1", "25", "27", "5"]
  tab.click("Spilled")
  tab.click("Spilled")
  expect tab.texts(css("tbody tr > *"))[..5] == ["H, below the berries", "7", "20", "88", "164"]
}

// B has 9 drops at dawn and 16 at hop 7. It's full again at hop 30, and spills for the last 6.
test "a hole's chart rises, drops at a drink, and marks the spill" {
  tab = open_review(worked_morning)
  chart = "[aria-label='Sap in hole B']"
  expect tab.count(css("{chart} .filling")) == 2
  expect tab.count(css("{chart} [d='M0 0V9L7.00 16H7V0z']")) == 1
  expect tab.count(css("{chart} [d='M7 0V0L30.00 23H36V0z']")) == 1
  expect tab.attribute(css("{chart} .spill"), "x") == "30"
  expect tab.attribute(css("{chart} .spill"), "width") == "6"
  expect (tab.attribute(css("{chart} > g:last-child"), "transform") else "").starts_with(
    "translate(105 -20.8"
  )
}

fn open_kapok() -> BrowserTab {
  hops = rivals.grandmother(grow(:kapok, 1)).hops
  open_review(Morning { tree: TreeName { species: :kapok, seed: 1 }, hops })
}

test "from 320 pixels up, every hole's figures and whole chart are within the screen's width" {
  set_time_limit(120s)
  tab = open_kapok()
  for width in [320, 390, 480, 568, 640, 768, 769, 844, 932, 1024, 1280] {
    tab.resize(width, 800)
    figures = tab.bounding_boxes(css(".ledger td.numeric"))
    charts = tab.bounding_boxes(css(".chart"))
    expect figures.size == 16 * 4 and charts.size == 16
    for box in figures + charts { expect box.x >= 0.0 and box.x + box.width <= F64(width) }
    expect figures.all(box => box.width >= 40.0) and charts.all(box => box.width >= 280.0)
    expect not charts.any(chart => figures.any(figure => figure.overlaps(chart)))
    expect not tab.overflows_horizontally(css(".ledger"))
    expect not tab.overflows_horizontally(css("html"))
  }
}

test "the holes can still be sorted on a phone" {
  set_time_limit(120s)
  tab = open_review(worked_morning)
  tab.resize(320, 800)
  tab.type("Sort by", "-spilled")
  expect tab.texts(css("tbody tr > *"))[..5] == ["H, below the berries", "7", "20", "88", "164"]
}
