// Compares a hole with the others that she could have hopped to instead.
import ./round { Hop, Round, arrivals, spot_after }
import ./tree { Tree }
import ./trunk { is_in_sight }

// Whether the hop after these could go to this hole.
spec fn is_in_reach(tree: Tree, made: [Hop], hole: Int) -> Bool {
  opaque

  site = tree.sites.get(hole) else return false
  spot = spot_after(tree, made) else return false
  is_in_sight(spot.side, site.spot.side) and made.last() != some(Hop.to_hole(hole))
}

// What she would drink if the hop after these went to this hole.
spec fn on_offer(tree: Tree, made: [Hop], hole: Int) -> Int {
  opaque

  site = tree.sites.get(hole) else return 0
  gathered = if arrivals(made, hole).last() is some(latest) {
    site.flow.rate * (made.size + 1 - latest)
  } else {
    site.flow.at_dawn + site.flow.rate * (made.size + 1)
  }

  min(site.flow.capacity, gathered)
}

// Whether the hop after these could have got her more drops than this hole would give.
pub spec fn had_better(tree: Tree, made: [Hop], hole: Int) -> Bool {
  opaque

  any other in 0..tree.sites.size {
    is_in_reach(tree, made, other) and on_offer(tree, made, other) > on_offer(tree, made, hole)
  }
}

// Whether another hole in reach would give her more than this one, at the next hop.
pub fn has_better(round: Round, hole: Int) -> Bool {
  require not round.is_noon() and 0 <= hole < round.holes.size
  claim result == had_better(round.tree, round.hops, hole)
  claim never panics

  // The holes' sap gives the same answers as the tree and the list of hops do.
  prove every i, it in round.holes {
    on_offer(round.tree, round.hops, i) == it.next_drink()
      and is_in_reach(round.tree, round.hops, i) == round.allows(:to_hole(i))
  }

  drops = round.holes[hole].next_drink()
  round.holes_in_reach().any(other => round.holes[other].next_drink() > drops)
}

// For each hop, whether it went to a hole while another in reach held more.
pub spec fn are_misses(played: Round, missed: [Bool]) -> Bool {
  missed.size == played.hops.size and every made, hop in played.hops {
    missed[made] == (hop is :to_hole(hole) and had_better(played.tree, played.hops[..made], hole))
  }
}

pub fn missed_better(played: Round) -> List<Bool> {
  claim are_misses(played, result)

  var round = Round(played.tree), missed = List<Bool>()
  for made, hop in played.hops {
    invariant round.tree == played.tree and round.hops == played.hops[..made]

    missed.push(hop is :to_hole(hole) and has_better(round, hole))
    if not round.make(hop) { panic("a hop that was made once can be made again") }
  }

  missed
}
