import ./samples { laps, sample_entry }

test "entries are in the order that they were made, and a tie goes by their keys" {
  first = sample_entry(:inga, 1)
  keyed: List<(Text, Int)> = [("c", 7), ("a", 9), ("b", 7)]
  found = if each(true, false) { keyed } else { keyed.reversed() }
  diary = Diary(Map.of(found, ((id, order)) => (id, Entry { ..first, order })))
  expect diary.ids == ["b", "c", "a"]
  expect diary.entries.map(entry => entry.order) == [7, 7, 9]
  expect diary.look_up("a") is some(last) and last.entry.order == 9 and last.earlier.size == 2
  expect diary.look_up("d") is none
}

test "an entry that isn't a whole morning with its own total is left out" {
  whole = sample_entry(:inga, 1)
  short = laps(:inga)[..35]
  damaged = each(
    Entry { ..whole, hops: short, drops: replay(grow(:inga, 1), short).drunk() },
    Entry { ..whole, hops: whole.hops + [Hop.circle_left] },
    Entry { ..whole, hops: short + [Hop.to_hole(-1)] },
    Entry { ..whole, hops: short + [Hop.circle_left] },
    Entry { ..whole, drops: whole.drops + 1 },
    Entry { ..whole, tree: TreeName { species: :cedro, seed: 1 } },
  )
  var stored = Map<Text, Entry>()
  stored["damaged"] = damaged
  stored["whole"] = whole
  expect Diary(stored).ids == ["whole"]
}

test "a new entry goes by the clock, unless that would put it before another" {
  expect next_order([], 50) == 50 and next_order([40, 30], 50) == 50
  expect next_order([50], 50) == 51 and next_order([70, 60], 50) == 71
  expect next_order([Int.max_value(), 60], 50) == 61
}
