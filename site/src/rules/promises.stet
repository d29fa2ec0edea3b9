// The page runs nothing in this file, and nothing imports it. Each function acts out some moves, so
// that its claim can say what always comes of them, and `stet prove` can prove that.
import ./choice { has_better }
import ./memory { is_a_trap }
import ./morning { Morning, resumed }
import ./round { Hop, Round, replay }
import ./tree { grow }
import ./verdict { judge }

// Nobody is ever stuck, or made to waste a return: from any point in any morning, she can reach
// noon without another drink.
pub fn can_wait_for_noon(round: Round) -> Bool {
  claim result

  var later = copy round
  for made in round.hops.size..round.tree.hops {
    invariant later.tree == round.tree and later.hops.size == made
    invariant every i, hole in round.holes { later.holes[i].sips == hole.sips }

    _ = later.make(:circle_left)
  }

  later.is_noon() and later.holes.map(hole => hole.sips) == round.holes.map(hole => hole.sips)
}

// A slip of memory is just what the map of wasted returns calls premature.
pub fn traps_are_premature(round: Round, index: Int) -> Bool {
  require round.allows(:to_hole(index))
  claim result

  hole = round.holes[index]
  var visited = copy hole
  visited.seep()
  visited.drink()
  is_a_trap(round, index)
    == (judge(visited, hole.sips.size, has_better(round, index)) == :premature)
}

// What can happen to a tab's morning. A reload may find any morning at all to be the latest.
pub type Step = hop(Hop) | take_back | reload(latest: Morning)

// However often a tab is reloaded, it takes back one hop at most until another morning is started.
pub fn hops_taken_back(first: Morning, steps: [Step]) -> Int {
  claim result <= if first.taken_back_at is none { 1 } else { 0 }

  var morning = copy first
  var count = 0
  for step in steps {
    invariant if morning.taken_back_at is none { count == 0 and first.taken_back_at is none }

    round = replay(grow(morning.tree.species, morning.tree.seed), morning.hops)
    match step {
      :hop(hop) => morning = morning.with_hop(round, hop)
      :reload(latest) => morning = resumed(morning, latest)
      :take_back => {
        morning = morning.with_hop_taken_back(round) else continue
        count += 1
      }
    }
  }

  count
}
