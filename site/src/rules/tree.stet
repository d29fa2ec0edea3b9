// Grows a tree from a seed: its landmarks, its holes, and how each hole flows.
import json { Json }
import random { Rng }
import ./hole { Flow }
import ./trunk { Landmark, Level, Side, Spot, is_in_sight, side_count, top_level }

pub table Species | title: Str | mood: Str  | hops: Int | least_capacity: Int {
  inga            | "Inga"     | "Gentle"   | 36        | 20
  cedro           | "Cedro"    | "Tricky"   | 45        | 26
  kapok           | "Kapok"    | "Dizzying" | 60        | 36
}

pub Species is Json

const capacity_spread = 8

// Half of the holes are so slow that simply going round and round finds them about half empty.
pub fn Species.rates(self) -> List<Int> {
  match self {
    :inga => [7, 5, 3, 2, 1, 1, 1, 1]
    :cedro => [7, 6, 4, 3, 2, 2, 1, 1, 1, 1, 1, 1]
    :kapok => [8, 7, 6, 4, 3, 3, 2, 2, 1, 1, 1, 1, 1, 1, 1, 1]
  }
}

// A seed is short enough to read out to a friend.
pub const last_seed = 99_999
pub type Seed = Int where 1 <= it <= last_seed

pub data Mark { landmark: Landmark, spot: Spot }
pub data Site { spot: Spot, flow: Flow }

// There's a mark for each side, in order. A hole is known everywhere by its position in `sites`.
pub data Tree { marks: List<Mark>, sites: List<Site>, hops: Size }

// Where a hole is, such as "above the fern".
pub fn Tree.place_of(self, hole: Int) -> Text {
  spot = @sites[hole].spot
  mark = @marks[spot.side]
  relation = if spot.level > mark.spot.level { "above" } else { "below" }
  "{relation} the {mark.landmark.name}"
}

pub fn grow(species: Species, seed: Seed) -> Tree {
  // Wherever she is, the trunk hides exactly half of the holes.
  claim every from: Side {
    result.sites.count(site => is_in_sight(from, site.spot.side)) * 2 == result.sites.size
  }

  claim result.sites.size == species.rates().size

  // Every side has its landmark, so circling always has somewhere to land.
  claim result.marks.size == side_count
  claim every side, mark in result.marks { mark.spot.side == side }

  var rng = random.stream(seed, Int(species))
  marks = place_marks(edit rng)
  flows = deal_flows(species, edit rng)

  // Holes come in pairs on opposite sides, so that the trunk hides exactly one of each pair.
  var near_sides = List.filled_by(side_count / 2, side => side)
  rng.shuffle(edit near_sides)
  levels = List.filled_by(side_count, side => free_levels(marks[side], edit rng))
  var sites = List<Site>()
  for pair in 0..flows.size / 2 {
    invariant sites.size == 2 * pair
    invariant every from: Side {
      sites.count(site => is_in_sight(from, site.spot.side)) == pair
    }

    near: Side = near_sides[pair % near_sides.size]
    far: Side = near + side_count / 2
    lap = pair / near_sides.size
    sites.push(Site { spot: Spot { side: near, level: levels[near][lap] }, flow: flows[2 * pair] })
    sites.push(Site {
      spot: Spot { side: far, level: levels[far][lap] },
      flow: flows[2 * pair + 1],
    })
  }

  sites.sort_by(site => (site.spot.side, -site.spot.level))
  Tree { marks, sites, hops: species.hops }
}

fn place_marks(edit rng: Rng) -> List<Mark> {
  claim result.size == side_count and every side, mark in result { mark.spot.side == side }

  var landmarks = Landmark.all.map(landmark => landmark)
  rng.shuffle(edit landmarks)
  List.filled_by(side_count, side => {
    Mark { landmark: landmarks[side], spot: Spot { side, level: 2 + rng.below(top_level - 3) } }
  })
}

// One level above a landmark and one below it, both clear of it, in either order.
fn free_levels(mark: Mark, edit rng: Rng) -> List<Level> {
  middle = mark.spot.level
  var levels: List<Level> = [rng.below(middle - 1), top_level - rng.below(top_level - middle - 1)]
  rng.shuffle(edit levels)
  levels
}

// Capacities are drawn without regard to rates, so that a hole's size gives nothing away.
fn deal_flows(species: Species, edit rng: Rng) -> List<Flow> {
  var rates = species.rates()
  rng.shuffle(edit rates)
  rates.map(rate => {
    capacity = species.least_capacity + rng.below(capacity_spread + 1)
    Flow { rate, capacity, at_dawn: capacity - rng.below(capacity * 3 / 4) }
  })
}
