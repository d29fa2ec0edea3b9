import random
import test_tabs { css, role, wait }
import ./helpers { NoneKept, hole, hop, open_inga, open_tree, remark, route_of, tally }
import ./kept_page { KeptPages }
import ./rules/samples { wandering }
import ./rules/tree { Species, grow }
import ./rules/tree_name { TreeName }

with test_tabs, KeptPages = NoneKept {}

test "each hole is labeled by its place" {
  tab = open_inga()
  labels = "ABCDEFGH".bytes.map(letter => hole(letter))
  expect labels == [
    "Hole below the butterfly", "Hole below the snail", "Hole above the frog",
    "Hole below the orchid", "Hole below the cobweb", "Hole below the fern",
    "Hole above the bromeliad", "Hole below the berries",
  ]
  expect labels.filter(label => tab.is_visible(label)) == labels[..2] + labels[6..]
}

test "a drink shows how full the hole was, and a return shows its rate unless it's full" {
  tab = open_inga()
  expect tally(tab) == ["6:00", "0"] and tab.is_visible("36 hops to noon")
  hop(tab, "H", by: :click)
  expect remark(tab) == ["20 of 20 drops", "A first taste. Come back to learn how fast it refills."]
  hop(tab, "GAG", by: :click)
  expect remark(tab) == ["10 of 23 drops", "That took 2 hops, so it gains 5 drops a hop."]
  hop(tab, "H", by: :click)
  expect remark(tab) == ["20 of 20 drops", "Full after 4 hops. It may have filled sooner."]
  expect tally(tab) == ["6:50", "{20 + 23 + 24 + 10 + 20}"] and tab.is_visible("31 hops to noon")
}

test "circling costs a hop, and always leaves half of the holes in sight" {
  tab = open_inga()
  expect tab.is_visible(hole('B')) and not tab.is_visible(hole('F'))
  hop(tab, "<", by: :click)
  expect not tab.is_visible(hole('B')) and tab.is_visible(hole('F'))
  expect tally(tab) == ["6:10", "0"]
  for landmark in ["butterfly", "fungus", "orchid", "fern", "bromeliad"] {
    hop(tab, ">", by: :click)
    expect remark(tab)[0] == "Round to the {landmark}"
    expect tab.count(css(".hole")) == 4
  }
}

test "pressing the hole that she's at costs nothing" {
  tab = open_inga()
  hop(tab, "H", by: :click)
  expect tab.is_disabled(hole('H'))
  tab.press_in(hole('H'), "enter")
  wait(1s)
  expect tally(tab) == ["6:10", "20"]
}

test "a hole can be pressed from the keyboard" {
  tab = open_inga()
  tab.press_in(hole('B'), each("enter", "space"))
  wait(1s)
  expect tally(tab) == ["6:10", "10"]
}

test "landmarks go round with the trunk" {
  tab = open_inga()
  expect tab.is_visible(role(:img, "The snail")) and not tab.is_visible(role(:img, "The beetle"))
  hop(tab, "H", by: :click)
  expect tab.is_visible(role(:img, "The snail")) and tab.is_visible(role(:img, "The beetle"))
  hop(tab, "G", by: :click)
  expect not tab.is_visible(role(:img, "The snail"))
}

test "a hole's sap shows only once she has landed, and only until she leaves" {
  tab = open_inga()
  tab.click(hole('B'))
  wait(200ms)
  expect tab.count(css(".gauge")) == 0 and tally(tab) == ["6:00", "0"]
  wait(1s)
  expect tab.count(css(".notch")) == 23 and tab.count(css(".notch.sap")) == 10
  hop(tab, "<", by: :click)
  expect tab.is_visible(hole('B')) and tab.count(css(".gauge")) == 0
}

test "a press while she's in the air is ignored" {
  tab = open_inga()
  tab.click(hole('H'))
  wait(100ms)
  hop(tab, "A", by: :click)
  wait(2s)
  expect tally(tab) == ["6:10", "20"]
}

test "the trunk turns the short way, until her hole is in the middle" {
  tab = open_inga()
  always(() => tab.is_visible(hole('A')), () => hop(tab, "H", by: :click))
  expect tab.attribute(hole('H'), "transform") == "translate(0.0 600.0) scale(1.00 1)"
}

test "full, emptied and unvisited holes are all drawn alike" {
  tab = open_inga()
  hop(tab, "HA<>", by: :click)
  expect tab.count(css(".hole")) == 4 and tab.count(css("[class='hole'] > *")) == 4 * 7
  for part in 1..=7 {
    for name in ["class", "fill", "stroke", "r", "rx", "ry", "style"] {
      drawn = "HAGB".bytes.map(letter => {
        tab.attribute(css("[aria-label='{hole(letter)}'] > :nth-child({part})"), name)
      })

      expect drawn.all(it => it == drawn[0])
    }
  }
}

// Where a hole is drawn and how it's squeezed, by how many sides it is to her right.
table drawn_at(rightward: Int) -> (Str, Str)? {
  8    => ("-222.0", "0.66")
  9    => ("-122.6", "0.93")
  0    => ("0.0", "1.00")
  1    => ("122.6", "0.93")
  2    => ("222.0", "0.66")
  else => none
}

// test/holes-alike.mjs checks that holes differ in nothing else.
test "all morning, just the holes in sight are drawn, and they differ only by their places" {
  set_time_limit(120s)
  species = Species.all[each(0..3)]
  var rng = random.new(1)
  round = wandering(grow(species, 42), rng.bytes(60))
  tab = open_tree("{species.name}-42")
  tab.set_frame_rate(4)
  for made, move in round.hops {
    hop(tab, route_of([move]), tree: TreeName { species, seed: 42 }, by: :click)
    expect tab.count(css(".hole")) * 2 == round.holes.size
    facing = round.route()[made + 1].side
    for index, site in round.tree.sites {
      (x, squeeze) = drawn_at((site.spot.side - facing).floor_mod(10)) else continue
      drawn = css("[aria-label='Hole {round.tree.place_of(index)}']")
      y = 600 - 67 * site.spot.level
      expect tab.attribute(drawn, "transform") == "translate({x} {y}.0) scale({squeeze} 1)"
      expect tab.is_disabled(drawn) == (move == :to_hole(index) or made + 1 == species.hops)
    }
  }
}

test "the rate is spelled out within the screen of a small phone on its side" {
  set_time_limit(120s)
  tab = open_inga()
  tab.resize(568, 320)
  hop(tab, "AHA", by: :click)
  expect remark(tab)[1] == "That took 2 hops, so it gains 1 drop a hop."
  box = tab.bounding_box(css(".remark span"))
  expect box.y + box.height <= 320.0
}

// Kapok 42 begins with holes in sight at the top level and at the bottom one.
test "on any phone, either way up, the holes and controls are on the screen and apart" {
  set_time_limit(120s)
  tab = open_tree("kapok-42")
  for short in [320, 360, 430] {
    for long in [480, 533, 568, 640, 740, 932] {
      for (width, height) in [(short, long), (long, short)] {
        tab.resize(width, height)
        holes = tab.bounding_boxes(css(".hole [r='24']"))
        panels = tab.bounding_boxes(css(".tally, .remark > *, .controls button"))
        expect holes.size == 8 and panels.size == 5
        for box in holes + panels {
          expect box.x >= 0.0 and box.x + box.width <= F64(width)
          expect box.y >= 0.0 and box.y + box.height <= F64(height)
        }

        expect not holes.any(hole => panels.any(panel => panel.overlaps(hole)))
      }
    }
  }
}
