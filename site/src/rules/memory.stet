// Estimates how many hops a visit stayed in the player's memory, from the choices that they made.
//
// A visit is put to the test whenever its hole is in reach, its rate is known, and going back would
// be wasted. Hopping elsewhere counts as remembering the visit, and going back as a slip.
import big { Integer }
import ./hole { Hole }
import ./round { Hop, Round, arrivals }
import ./verdict { is_low, judge, lesson }

// The last test of one visit, which came `age` hops after it.
pub data Recall { hole: Int, age: Int, has_slipped: Bool }

pub fn recalls(played: Round) -> List<Recall> {
  var round = Round(played.tree), by_visit = Map<(Int, Int), Recall>()
  for hop in played.hops {
    for recall in tested_by(round, hop) {
      by_visit[(recall.hole, round.holes[recall.hole].sips.size)] = recall
    }

    _ = round.make(hop)
  }

  by_visit.values()
}

// The visits that are put to the test by making this hop next.
fn tested_by(round: Round, hop: Hop) -> List<Recall> {
  claim result.map(recall => recall.hole)
    == round.holes_in_reach().filter(hole => is_a_trap(round.holes[hole]))
  claim every recall in result { recall.has_slipped == (hop == :to_hole(recall.hole)) }

  // An age counts the hops from her last visit to this one.
  claim every recall in result {
    visits = arrivals(round.hops, recall.hole)
    visits.size > 0 and visits[visits.size - 1] + recall.age == round.hops.size + 1
  }

  traps = round.holes_in_reach().filter(hole => is_a_trap(round.holes[hole]))
  traps.map(hole => Recall {
    hole,
    age: round.holes[hole].hops_untouched + 1,
    has_slipped: hop == :to_hole(hole),
  })
}

// Whether a hop to this hole would be premature.
fn is_a_trap(hole: Hole) -> Bool {
  lesson(hole.sips) is not none and is_low(hole.drops + hole.flow.rate, hole.flow.capacity)
}

// So a slip is just what the map of wasted returns calls premature.
pub fn traps_are_premature(hole: Hole) -> Bool {
  claim result

  var visited = copy hole
  visited.seep()
  visited.drink()
  is_a_trap(hole) == (judge(visited, hole.sips.size) == :premature)
}

pub const certain = 10_000

spec data Fraction { part: Int, whole: Int }

// The share of visits that lasted to this age. This is the Kaplan-Meier estimate, in which a visit
// that never slipped counts only for the ages that it reached. Otherwise quick holes would make
// every memory look short.
spec fn survival(tests: [Recall], age: Int) -> Fraction {
  if age <= 0 { return Fraction { part: 1, whole: 1 } }
  younger = survival(tests, age - 1)
  reached = tests.count(test => test.age >= age)
  slipped = tests.count(test => test.has_slipped and test.age == age)
  Fraction { part: younger.part * (reached - slipped), whole: younger.whole * reached }
}

spec fn rounds_up_to(exact: Fraction, share: Int) -> Bool {
  (share - 1) * exact.whole < certain * exact.part <= share * exact.whole
}

// For each age from 0 to the oldest that was tested, the share of visits that lasted so long, out
// of `certain`.
pub fn curve(tests: [Recall]) -> List<Int> {
  claim every age, share in result { rounds_up_to(survival(tests, age), share) }
  claim every test in tests { test.age < result.size }
  claim result.size == 1 or any test in tests { test.age == result.size - 1 }
  claim every share in result { 0 <= share <= certain }
  claim every age in 1..result.size { result[age] <= result[age - 1] }

  // A player who never slipped is never shown as forgetting.
  claim if tests.all(test => not test.has_slipped) {
    every share in result { share == certain }
  }

  oldest = tests.map(test => test.age).max() else 0
  var shares: List<Int> = [certain]

  // The fraction is kept exact, since rounding at each age can take a share across one half.
  var part = Integer.from_int(1), whole = Integer.from_int(1)
  for age in 1..=oldest {
    invariant shares.size == age
    invariant every done, share in shares { rounds_up_to(survival(tests, done), share) }
    invariant every done in 1..shares.size { shares[done] <= shares[done - 1] }
    invariant part.value() == survival(tests, age - 1).part
    invariant whole.value() == survival(tests, age - 1).whole
    invariant 0 <= part.value() <= whole.value() and whole.value() > 0
    invariant if tests.all(test => not test.has_slipped) { part.value() == whole.value() }

    slipped = tests.count(test => test.has_slipped and test.age == age)
    lasted = tests.count(test => test.age > age or (test.age == age and not test.has_slipped))
    prove lasted + slipped == tests.count(test => test.age >= age)
    prove lasted + slipped > 0
    prove certain * part.value() <= shares[age - 1] * whole.value()
    part = part.mul_int(lasted)
    whole = whole.mul_int(lasted + slipped)
    prove certain * part.value() <= shares[age - 1] * whole.value()
    shares.push(share_of(part, whole))
    prove shares[age] <= shares[age - 1]
  }

  shares
}

// This rounds up, so that it's over half of `certain` just when the fraction is over one half.
fn share_of(part: Integer, whole: Integer) -> Int {
  proved require 0 <= part.value() <= whole.value() and whole.value() > 0
  claim rounds_up_to(Fraction { part: part.value(), whole: whole.value() }, result)
  claim 0 <= result <= certain
  claim if part.value() == whole.value() { result == certain }

  share = part.mul_int(certain).div_rounded(whole, :ceiling) else panic("no visit reached this age")
  share.to_int() else panic("a share is never more than certain")
}

pub type Span = untested | at_least(hops: Int) | about(hops: Int)

spec fn most_lasted(tests: [Recall], age: Int) -> Bool {
  survival(tests, age).part * 2 > survival(tests, age).whole
}

// The greatest age to which more than half of the visits lasted, as far as any was tested.
pub spec fn is_span_of(tests: [Recall], figure: Span) -> Bool {
  opaque

  :about(hops) | :at_least(hops) = figure else return tests.size == 0
  was_reached = tests.size > 0 and (hops == 0 or any test in tests { test.age >= hops })
  has_older = any test in tests { test.age > hops }
  is_greatest = if figure is :about(_) {
    has_older and not most_lasted(tests, hops + 1)
  } else {
    not has_older
  }

  hops >= 0 and was_reached and is_greatest and every age in 0..=hops { most_lasted(tests, age) }
}

pub fn span(tests: [Recall]) -> Span {
  claim is_span_of(tests, result)

  // Nobody is told that their memory ran out, except at an age when they did slip.
  claim if result is :about(hops) {
    any test in tests { test.has_slipped and test.age == hops + 1 }
  }

  if tests.is_empty() { return :untested }
  shares = curve(tests)
  prove every age, share in shares { (share * 2 > certain) == most_lasted(tests, age) } by {
    rounding_keeps_half(survival(tests, age), share)
  }

  prove every age in 1..shares.size {
    if most_lasted(tests, age - 1) and not most_lasted(tests, age) {
      any test in tests { test.has_slipped and test.age == age }
    }
  } by {
    fades_only_at_a_slip(tests, age)
  }

  prove most_lasted(tests, 0)
  faded_at = shares.find_where(share => share * 2 <= certain) else return :at_least(shares.size - 1)
  :about(faded_at - 1)
}

proof fn rounding_keeps_half(exact: Fraction, share: Int) {
  require rounds_up_to(exact, share)
  claim (share * 2 > certain) == (exact.part * 2 > exact.whole)
}

proof fn fades_only_at_a_slip(tests: [Recall], age: Int) {
  require age >= 1 and any test in tests { test.age >= age }
  require most_lasted(tests, age - 1) and not most_lasted(tests, age)
  claim any test in tests { test.has_slipped and test.age == age }
}
