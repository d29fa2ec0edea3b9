test "a hole gains its rate at each hop, and spills what it can't hold" {
  var hole = Hole(Flow { rate: 3, capacity: 10, at_dawn: 2 })
  var levels = List<Int>()
  for _ in 0..4 {
    hole.seep()
    levels.push(hole.drops)
  }

  expect levels == [5, 8, 10, 10]
  expect hole.spilled == 4
}

test "a drink empties the hole, and only a return has a gap" {
  var hole = Hole(Flow { rate: 3, capacity: 10, at_dawn: 2 })
  hole.seep()
  hole.drink()
  hole.seep()
  hole.seep()
  hole.drink()
  expect hole.sips == [
    Sip { hop: 1, gap: none, drops: 5, capacity: 10 },
    Sip { hop: 3, gap: 2, drops: 6, capacity: 10 },
  ]
  expect hole.drops == 0 and hole.drunk() == 11
}
