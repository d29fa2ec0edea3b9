test "every tree has its species' rates, and a different name for each hole" (
  species: Species,
  seed: Seed,
) {
  tree = grow(species, seed)
  expect tree.sites.map(site => site.flow.rate).sorted() == species.rates().sorted()
  names = List.filled_by(tree.sites.size, hole => tree.place_of(hole))
  expect Set.of(names).size == tree.sites.size
}

test "no hole is crowded by its landmark" (species: Species, seed: Seed) {
  tree = grow(species, seed)
  for site in tree.sites {
    expect (site.spot.level - tree.marks[site.spot.side].spot.level).abs() >= 2
  }
}

test "a seed always grows the same tree, and another seed doesn't" {
  expect grow(:inga, 7) == grow(:inga, 7)
  expect grow(:inga, 7) != grow(:inga, 8)
}

test "sight wraps round the trunk" {
  sides = List.filled_by(side_count, side => side)
  expect sides.filter(side => is_in_sight(0, side)) == [0, 1, 2, 8, 9]
  expect sides.filter(side => is_in_sight(9, side)) == [0, 1, 7, 8, 9]
}
