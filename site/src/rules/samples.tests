// A tree that's small enough to work out by hand.
import time
import ./entry { Entry }
import ./hole { Flow }
import ./rivals { Score }
import ./round { Hop, Round, replay }
import ./tree { Mark, Seed, Site, Species, Tree, grow }
import ./tree_name { TreeName }
import ./trunk { Landmark, Spot, side_count }

pub const quick = 0
pub const steady = 1
pub const slow = 2
pub const hidden = 3

// The first three holes are in sight of each other, and the last is behind the trunk.
pub fn small_tree(hops: Size) -> Tree {
  marks = List.filled_by(side_count, side => Mark {
    landmark: Landmark.all[side],
    spot: Spot { side, level: 4 },
  })

  sites: List<Site> = [
    Site { spot: Spot { side: 0, level: 7 }, flow: Flow { rate: 5, capacity: 12, at_dawn: 4 } },
    Site { spot: Spot { side: 1, level: 1 }, flow: Flow { rate: 3, capacity: 10, at_dawn: 10 } },
    Site { spot: Spot { side: 2, level: 6 }, flow: Flow { rate: 1, capacity: 14, at_dawn: 6 } },
    Site { spot: Spot { side: 6, level: 0 }, flow: Flow { rate: 2, capacity: 10, at_dawn: 0 } },
  ]
  Tree { marks, sites, hops }
}

// A whole morning, spent visiting these holes of the small tree.
pub fn visiting(holes: [Int]) -> Round {
  replay(small_tree(holes.size), holes.map(hole => Hop.to_hole(hole)))
}

// A morning on any tree, in which each number picks one of the hops that are allowed.
pub fn wandering(tree: Tree, choices: [u8]) -> Round {
  var round = Round(tree)
  for choice in choices {
    var options = round.holes_in_reach().map(hole => Hop.to_hole(hole))
    options.extend([:circle_left, :circle_right])
    _ = round.make(options[Int(choice) % options.size])
  }

  round
}

// A plain model of what she would drink at each hole that the next hop could go to. It tries them.
pub fn drinks_on_offer(tree: Tree, made: [Hop]) -> Map<Int, Int> {
  before = replay(tree, made)
  var drinks = Map<Int, Int>()
  for hole in 0..tree.sites.size {
    var after = copy before
    if after.make(:to_hole(hole)) { drinks[hole] = after.drunk() - before.drunk() }
  }

  drinks
}

// Every hole in order from A, round and round until noon.
pub fn laps(species: Species) -> List<Hop> {
  List.filled_by(species.hops, made => Hop.to_hole(made % species.rates().size))
}

// An entry for laps on this tree, with a score that's made up.
pub fn sample_entry(species: Species, seed: Seed, score: Score = 50) -> Entry {
  hops = laps(species)
  Entry {
    tree: TreeName { species, seed },
    hops,
    date: time.Date { year: 2027, month: 2, day: 14 },
    order: 0,
    drops: replay(grow(species, seed), hops).drunk(),
    score,
  }
}
