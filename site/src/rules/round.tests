import ./samples { hidden, quick, slow, small_tree, steady, visiting }

test "each hop fills every hole, and empties the one that she lands at" {
  round = visiting([quick, slow, quick])
  expect round.holes.map(hole => hole.drops) == [0, 10, 1, 6]
  expect round.drunk() == 9 + 8 + 10
  expect round.current_sip() == Sip { hop: 3, gap: 2, drops: 10, capacity: 12 }
}

test "a hole behind the trunk can be reached only by going round" {
  var round = Round(small_tree(9))
  expect round.holes_in_reach() == [quick, steady, slow]
  expect not round.make(:to_hole(hidden))
  expect round.make(:circle_left)
  expect round.spot.side == 8 and round.drunk() == 0 and round.current_sip() is none
  expect round.make(:to_hole(hidden))
  expect round.drunk() == 4
  expect round.make(:circle_right)
  expect round.route().map(spot => spot.side) == [0, 8, 6, 8]
}

test "she can't hop on the spot, to a hole that isn't there, or after noon" {
  var round = replay(small_tree(2), [:to_hole(quick)])
  for hole in [quick, -1, 4] { expect not round.allows(:to_hole(hole)) }
  expect round.make(:to_hole(slow))
  expect round.is_noon() and not round.allows(:circle_left) and round.holes_in_reach() == []
}

test "a replay stops at a hop that isn't allowed" {
  round = replay(small_tree(9), [:to_hole(quick), :to_hole(hidden), :to_hole(slow)])
  expect round.hops == [:to_hole(quick)]
}
