// Estimates how many hops a visit stayed in the player's memory, from the choices that they made.
//
// A visit is put to the test whenever its hole is in reach, its rate is known, and going back would
// be wasted. Hopping elsewhere counts as remembering the visit, and going back as a slip.
import ./hole { Hole }
import ./round { Round }
import ./verdict { is_low, lesson }

// The last test of one visit, which came `age` hops after it.
pub data Recall { hole: Int, age: Int, has_slipped: Bool }

pub fn recalls(played: Round) -> List<Recall> {
  var round = Round(played.tree), by_visit = Map<(Int, Int), Recall>()
  for hop in played.hops {
    for index in round.holes_in_reach() {
      hole = round.holes[index]
      if not is_a_trap(hole) { continue }
      by_visit[(index, hole.sips.size)] = Recall {
        hole: index,
        age: hole.hops_untouched + 1,
        has_slipped: hop == :to_hole(index),
      }
    }

    _ = round.make(hop)
  }

  by_visit.values()
}

// Whether a hop to this hole would be premature.
fn is_a_trap(hole: Hole) -> Bool {
  lesson(hole.sips) is not none and is_low(hole.drops + hole.flow.rate, hole.flow.capacity)
}

pub const certain = 10_000

// For each age from 0 to the oldest that was tested, the share of visits that lasted so long, out
// of `certain`. This is the Kaplan-Meier estimate, in which a visit that never slipped counts only
// for the ages that it reached. Otherwise quick holes would make every memory look short.
pub fn curve(tests: [Recall]) -> List<Int> {
  claim every share in result { 0 <= share <= certain }
  claim every age in 1..result.size { result[age] <= result[age - 1] }

  // A player who never slipped is never shown as forgetting.
  claim if tests.all(test => not test.has_slipped) {
    every share in result { share == certain }
  }

  oldest = tests.map(test => test.age).max() else 0
  var shares: List<Int> = [certain]
  for age in 1..=oldest {
    slipped = tests.count(test => test.has_slipped and test.age == age)
    lasted = tests.count(test => test.age > age or (test.age == age and not test.has_slipped))
    so_far = shares[shares.size - 1]
    shares.push(if slipped == 0 { so_far } else { so_far * lasted / (lasted + slipped) })
  }

  shares
}

pub type Span = untested | at_least(hops: Int) | about(hops: Int)

// The greatest age to which more than half of the visits lasted.
pub fn span(tests: [Recall]) -> Span {
  if tests.is_empty() { return :untested }
  shares = curve(tests)
  faded_at = shares.find_where(share => share * 2 <= certain) else return :at_least(shares.size - 1)
  :about(faded_at - 1)
}
