test "every tree has its species' rates, and a different name for each hole" (
  species: Species,
  seed: Seed,
) {
  tree = grow(species, seed)
  expect tree.sites.map(site => site.flow.rate).sorted() == species.rates().sorted()
  names = List.filled_by(tree.sites.size, hole => tree.place_of(hole))
  expect Set.of(names).size == tree.sites.size
}

test "no hole is crowded by its landmark" (species: Species, seed: Seed) {
  tree = grow(species, seed)
  for site in tree.sites {
    expect (site.spot.level - tree.marks[site.spot.side].spot.level).abs() >= 2
  }
}

test "a seed always grows the same tree, and another seed doesn't" {
  expect grow(:inga, 7) == grow(:inga, 7)
  expect grow(:inga, 7) != grow(:inga, 8)
}

test "sight wraps round the trunk" {
  sides = List.filled_by(side_count, side => side)
  expect sides.filter(side => is_in_sight(0, side)) == [0, 1, 2, 8, 9]
  expect sides.filter(side => is_in_sight(9, side)) == [0, 1, 7, 8, 9]
}

// Links and saved mornings hold only a species and a number. So if one of the tests below fails,
// old links would open another tree. Mend the code, and don't copy the new answers here.

fn outline(tree: Tree) -> List<Text> {
  tree.marks.map(mark => {
    holes = tree.sites.filter(site => site.spot.side == mark.spot.side).map(site => {
      ", hole at {site.spot.level} with {site.flow.at_dawn}/{site.flow.capacity} +{site.flow.rate}"
    })

    "{mark.landmark.name} at {mark.spot.level}{holes.join("")}"
  })
}

test "Cedro 7 is the tree that it has always been" {
  expect outline(grow(:cedro, 7)) == [
    "beetle at 5, hole at 7 with 23/29 +4",
    "orchid at 4, hole at 2 with 11/31 +1",
    "snail at 6, hole at 2 with 12/28 +6",
    "fern at 4, hole at 8 with 12/34 +2",
    "cobweb at 6, hole at 8 with 21/28 +1, hole at 4 with 15/26 +1",
    "butterfly at 5, hole at 7 with 27/30 +1",
    "fungus at 5, hole at 7 with 31/34 +7",
    "bromeliad at 4, hole at 7 with 17/30 +2",
    "frog at 6, hole at 8 with 12/28 +1",
    "berries at 6, hole at 8 with 13/28 +1, hole at 1 with 27/34 +3",
  ]
}

fn mix(edit fingerprint: u64, numbers: [Int]) {
  for number in numbers { fingerprint = (fingerprint ^ u64(number)) *% 0x100_0000_01b3 }
}

fn fingerprint_of_every_tree(species: Species) -> u64 {
  var fingerprint: u64 = 0
  for seed in 1..=99_999 {
    tree = grow(species, seed)
    mix(edit fingerprint, [tree.hops])
    for mark in tree.marks { mix(edit fingerprint, [Int(mark.landmark), mark.spot.level]) }
    for site in tree.sites {
      mix(edit fingerprint, [site.spot.side, site.spot.level])
      mix(edit fingerprint, [site.flow.rate, site.flow.capacity, site.flow.at_dawn])
    }
  }

  fingerprint
}

test "every number of every species keeps its tree" {
  set_time_limit(120s)
  expect fingerprint_of_every_tree(:inga) == 6307845329487228755
  expect fingerprint_of_every_tree(:cedro) == 8860574062144442732
  expect fingerprint_of_every_tree(:kapok) == 4949613055141147228
}
