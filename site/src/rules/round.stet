// A morning on one tree, hop by hop.
import json { Json }
import ./hole { Hole, Sip }
import ./tree { Tree }
import ./trunk { Spot, is_in_sight, reach, side_count, turn_between }

// She can hop to a hole and drink, or circle to the furthest landmark in sight without drinking.
// Circling is always allowed, so nobody is ever forced into a premature return.
pub type Hop = to_hole(hole: Int) | circle_left | circle_right
pub Hop is Json

pub type Round {
  pub readonly tree: Tree,
  pub readonly holes: List<Hole>,
  pub readonly spot: Spot,
  pub readonly hops: List<Hop> = [],
}
  claim @hops.size <= @tree.hops
  claim @holes.size == @tree.sites.size
  // A hole's rate and capacity never change, and it seeps once for each hop, in sight or not.
  claim every i, hole in @holes { hole.flow == @tree.sites[i].flow and hole.hops == @hops.size }
  // A hole has a sip for each hop that landed there, and no others.
  claim every i, hole in @holes { hole.sips.map(sip => sip.hop) == arrivals(@hops, i) }
  // After a drink she's at that hole, and sees the trunk from there.
  claim if @hops.last() is some(:to_hole(hole)) {
    0 <= hole < @tree.sites.size and @spot == @tree.sites[hole].spot
  }
  claim spot_after(@tree, @hops) == @spot

// She begins at the first landmark. This is none only for a place that the tree doesn't have.
pub spec fn spot_after(tree: Tree, hops: [Hop]) -> Spot? {
  latest = hops.last() else return tree.marks.get(0)?.spot
  if latest is :to_hole(hole) { return tree.sites.get(hole)?.spot }
  from = try spot_after(tree, hops[..hops.size - 1])
  rightward = if latest == :circle_right { 2 } else { 8 }
  tree.marks.get((from.side + rightward) % 10)?.spot
}

// The numbers of the hops that went to this hole, in order. The morning's first hop is number 1.
pub spec fn arrivals(hops: [Hop], hole: Int) -> [Int] {
  claim every number in result {
    1 <= number <= hops.size and hops[number - 1] == :to_hole(hole)
  }

  latest = hops.last() else return []
  earlier = arrivals(hops[..hops.size - 1], hole)
  if latest == :to_hole(hole) { earlier + [hops.size] } else { earlier }
}

// Later hops only add to a hole's arrivals.
pub proof fn arrivals_grow(hops: [Hop], made: Int, hole: Int) {
  require 0 <= made <= hops.size
  claim arrivals(hops[..made], hole).size <= arrivals(hops, hole).size
  claim every i, number in arrivals(hops[..made], hole) { arrivals(hops, hole)[i] == number }

  if made < hops.size { arrivals_grow(hops[..hops.size - 1], made, hole) }
}

pub fn Round.new(tree: Tree) -> Round {
  Round { tree, holes: tree.sites.map(site => Hole(site.flow)), spot: tree.marks[0].spot }
}

// Plays these hops from dawn, and stops at the first that isn't allowed.
pub fn replay(tree: Tree, hops: [Hop]) -> Round {
  claim result.tree == tree
  claim result.hops.size <= hops.size and result.hops == hops[..result.hops.size]
  claim if hops.get(result.hops.size) is some(next) { not result.allows(next) }

  var round = Round(tree)
  for made, hop in hops {
    invariant round.tree == tree and round.hops == hops[..made]

    if not round.make(hop) { break }
  }

  round
}

pub fn Round.is_noon(self) -> Bool { @hops.size == @tree.hops }
pub fn Round.is_between_dawn_and_noon(self) -> Bool { not @hops.is_empty() and not @is_noon() }
pub fn Round.drunk(self) -> Int { @holes.sum(hole => hole.drunk()) }

// Where she was at dawn, and after each hop.
pub fn Round.route(self) -> List<Spot> {
  claim result.size == @hops.size + 1
  claim every made, spot in result { spot_after(@tree, @hops[..made]) == spot }

  var round = Round(@tree)
  var spots: List<Spot> = [round.spot]
  for made, hop in @hops {
    invariant round.tree == @tree and round.hops == @hops[..made]

    if not round.make(hop) { panic("a hop that was made once can be made again") }
    spots.push(round.spot)
  }

  spots
}

pub fn Round.current_hole(self) -> Int? {
  if @hops.last() is some(:to_hole(hole)) { hole } else { none }
}

// The drink that she has just had, if she's at a hole.
pub fn Round.current_sip(self) -> Sip? {
  claim if @hops.last() is some(:to_hole(hole)) {
    result is some(sip) and sip.hop == @hops.size and @holes[hole].sips.has(sip)
  } else {
    result is none
  }

  @holes[try @current_hole()].sips.last()
}

pub fn Round.allows(self, hop: Hop) -> Bool {
  spec is_morning = @hops.size < @tree.hops

  // She can always circle until noon, so a return is always her own choice.
  claim if hop is :circle_left | :circle_right { result == is_morning }

  // She can go to any other hole in sight, whatever it holds.
  claim if hop is :to_hole(target) {
    result
      == (is_morning
        and 0 <= target < @tree.sites.size
        and is_in_sight(@spot.side, @tree.sites[target].spot.side)
        and @hops.last() != hop)
  }

  if @is_noon() { return false }
  :to_hole(hole) = hop else return true
  site = @tree.sites.get(hole) else return false
  is_in_sight(@spot.side, site.spot.side) and @current_hole() != hole
}

pub fn Round.holes_in_reach(self) -> List<Int> {
  claim every hole: Int { result.has(hole) == @allows(:to_hole(hole)) }

  List.filled_by(@holes.size, hole => hole).filter(hole => @allows(:to_hole(hole)))
}

// From left to right, including the one that she's at.
pub fn Round.holes_in_sight(self) -> List<Int> {
  claim every hole: Int {
    result.has(hole)
      == (0 <= hole < @holes.size and is_in_sight(@spot.side, @tree.sites[hole].spot.side))
  }

  List
    .filled_by(@holes.size, hole => hole)
    .filter(hole => is_in_sight(@spot.side, @tree.sites[hole].spot.side))
    .sorted_by(hole => turn_between(@spot.side, @tree.sites[hole].spot.side))
}

pub fn Round.landing(self, hop: Hop) -> Spot {
  match hop {
    :to_hole(hole) => @tree.sites[hole].spot
    :circle_left => @tree.marks[(@spot.side - reach).floor_mod(side_count)].spot
    :circle_right => @tree.marks[(@spot.side + reach) % side_count].spot
  }
}

// Sap seeps while she's in the air, and she drinks as she lands. Returns false if she can't go
// there.
pub fn Round.make(edit self, hop: Hop) -> Bool {
  claim result == old @allows(hop) and @tree == old @tree
  claim if result { @hops == old @hops + [hop] } else { identical(self, old self) }

  // She never drinks through the trunk.
  claim if result and hop is :to_hole(target) {
    is_in_sight(old @spot.side, @tree.sites[target].spot.side)
  }

  // Circling takes her to the landmark that's two sides round.
  claim if result and hop == :circle_left { @spot == @tree.marks[(old @spot.side + 8) % 10].spot }
  claim if result and hop == :circle_right { @spot == @tree.marks[(old @spot.side + 2) % 10].spot }

  // The hole that she lands at is emptied, and every other gains its rate, up to its capacity.
  claim if result {
    every i, before in old @holes {
      @holes[i].drops
        == if hop == :to_hole(i) {
          0
        } else {
          min(before.flow.capacity, before.drops + before.flow.rate)
        }
    }
  }

  // She's credited with all that the hole held, and is shown nothing of any other hole.
  claim if result {
    every i, before in old @holes {
      if hop == :to_hole(i) {
        @holes[i].drunk()
          == before.drunk() + min(before.flow.capacity, before.drops + before.flow.rate)
      } else {
        @holes[i].sips == before.sips
      }
    }
  }

  if not @allows(hop) { return false }
  @spot = @landing(hop)
  for edit hole in @holes { hole.seep() }
  if hop is :to_hole(chosen) { @holes[chosen].drink() }
  @hops.push(hop)
  true
}
