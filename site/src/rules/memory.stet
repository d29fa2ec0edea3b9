// Estimates how many hops a visit stayed in the player's memory, from the choices that they made.
//
// A visit is put to the test whenever its hole is in reach, and going back would be premature.
// Hopping elsewhere counts as remembering the visit, and going back as a slip.
import big { Integer }
import ./choice { had_better, has_better }
import ./round { Hop, Round, arrivals, spot_after }
import ./tree { Tree }
import ./trunk { is_in_sight }
import ./verdict { is_low, lesson, rate_shown }

// The last test of one visit, which came `age` hops after it.
pub data Recall { hole: Int, age: Int, has_slipped: Bool }

// Whether the hop after these puts her last visit to this hole to the test.
spec fn is_tested(tree: Tree, made: [Hop], hole: Int) -> Bool {
  opaque

  site = tree.sites.get(hole) else return false
  spot = spot_after(tree, made) else return false
  visits = arrivals(made, hole)
  latest = visits.last() else return false
  age = made.size + 1 - latest
  is_rate_known = any i in 1..visits.size {
    site.flow.rate * (visits[i] - visits[i - 1]) < site.flow.capacity
  }

  is_in_reach = age >= 2 and is_in_sight(spot.side, site.spot.side)
  is_wasted = site.flow.rate * age * 2 < site.flow.capacity
  is_in_reach and is_rate_known and is_wasted and had_better(tree, made, hole)
}

// Whether the morning had this test of the visit that hop number `visit` made.
pub spec fn had_test(tree: Tree, hops: [Hop], visit: Int, test: Recall) -> Bool {
  made = visit + test.age - 1
  hop = hops.get(made) else return false
  arrivals(hops[..made], test.hole).last() == visit
    and is_tested(tree, hops[..made], test.hole)
    and test.has_slipped == (hop == :to_hole(test.hole))
}

pub fn recalls(played: Round) -> List<Recall> {
  claim result == last_tests(played).values()
  claim every recall in result {
    any visit: Int { had_test(played.tree, played.hops, visit, recall) }
  }

  last_tests(played).values()
}

// Each visit is known by the number of the hop that made it.
fn last_tests(played: Round) -> Map<Int, Recall> {
  // No test is made up.
  claim every visit, kept in result { had_test(played.tree, played.hops, visit, kept) }

  // No tested visit is left out, or given less than the age that it reached.
  claim every visit: Int {
    every test: Recall {
      if had_test(played.tree, played.hops, visit, test) {
        result.get(visit) is some(kept) and kept.age >= test.age
      }
    }
  }

  var round = Round(played.tree), by_visit = Map<Int, Recall>()
  for made, hop in played.hops {
    invariant round.tree == played.tree and round.hops == played.hops[..made]

    // Every test that's kept came at an earlier hop, so a new one of the same visit is older.
    invariant every visit, kept in by_visit { visit + kept.age <= made }
    invariant every visit: Int {
      every test: Recall {
        if visit + test.age <= made and had_test(played.tree, played.hops, visit, test) {
          by_visit.get(visit) is some(kept) and kept.age >= test.age
        }
      }
    }

    tests = tested_by(round, hop)
    spec before = by_visit
    for i, recall in tests {
      invariant every visit, kept in by_visit {
        had_test(played.tree, played.hops, visit, kept) and visit + kept.age <= made + 1
      }

      invariant every visit, earlier in before {
        by_visit.get(visit) is some(kept) and kept.age >= earlier.age
      }

      invariant every done in tests[..i] {
        by_visit.get(made + 1 - done.age) is some(kept) and kept.age == done.age
      }

      by_visit[made + 1 - recall.age] = recall
    }

    if not round.make(hop) { panic("a hop that was made once can be made again") }
  }

  by_visit
}

// The visits that are put to the test by making this hop next.
fn tested_by(round: Round, hop: Hop) -> List<Recall> {
  proved require not round.is_noon()
  claim result.map(recall => recall.hole)
    == round.holes_in_reach().filter(hole => is_a_trap(round, hole))
  claim every hole: Int {
    result.any(recall => recall.hole == hole) == is_tested(round.tree, round.hops, hole)
  }

  claim every recall in result { recall.has_slipped == (hop == :to_hole(recall.hole)) }

  // An age counts the hops from her last visit to this one.
  claim every recall in result {
    visits = arrivals(round.hops, recall.hole)
    visits.size > 0 and visits[visits.size - 1] + recall.age == round.hops.size + 1
  }

  prove every i in 0..round.holes.size {
    is_tested(round.tree, round.hops, i) == (round.allows(:to_hole(i)) and is_a_trap(round, i))
  } by {
    traps_in_reach_are_tested(round, i)
  }

  traps = round.holes_in_reach().filter(hole => is_a_trap(round, hole))
  traps.map(hole => Recall {
    hole,
    age: round.holes[hole].hops_untouched + 1,
    has_slipped: hop == :to_hole(hole),
  })
}

// The hole's sap and sips give the same answer as the tree and the list of hops do.
proof fn traps_in_reach_are_tested(round: Round, index: Int) {
  require not round.is_noon() and 0 <= index < round.holes.size
  claim is_tested(round.tree, round.hops, index)
    == (round.allows(:to_hole(index)) and is_a_trap(round, index))

  hole = round.holes[index]
  visits = arrivals(round.hops, index)
  prove visits.size == hole.sips.size
  prove every i, sip in hole.sips { sip.hop == visits[i] }
  if visits.size == 0 { return }
  prove visits[visits.size - 1] + hole.hops_untouched == round.hops.size
  prove every i in 1..visits.size {
    (rate_shown(hole.sips[i]) is not none)
      == (hole.flow.rate * (visits[i] - visits[i - 1]) < hole.flow.capacity)
  }

  prove (lesson(hole.sips) is not none) == any i in 1..visits.size {
    hole.flow.rate * (visits[i] - visits[i - 1]) < hole.flow.capacity
  }
}

// Whether a hop to this hole would be premature.
pub fn is_a_trap(round: Round, index: Int) -> Bool {
  require not round.is_noon() and 0 <= index < round.holes.size
  claim never panics

  hole = round.holes[index]
  lesson(hole.sips) is not none
    and is_low(hole.next_drink(), hole.flow.capacity)
    and has_better(round, index)
}

pub const certain = 10_000

spec data Fraction { part: Int, whole: Int }

// The share of visits that lasted to this age. This is the Kaplan-Meier estimate, in which a visit
// that never slipped counts only for the ages that it reached. Otherwise quick holes would make
// every memory look short.
spec fn survival(tests: [Recall], age: Int) -> Fraction {
  if age <= 0 { return Fraction { part: 1, whole: 1 } }
  younger = survival(tests, age - 1)
  reached = tests.count(test => test.age >= age)
  slipped = tests.count(test => test.has_slipped and test.age == age)
  Fraction { part: younger.part * (reached - slipped), whole: younger.whole * reached }
}

spec fn rounds_up_to(exact: Fraction, share: Int) -> Bool {
  (share - 1) * exact.whole < certain * exact.part <= share * exact.whole
}

// For each age from 0 to the oldest that was tested, the share of visits that lasted so long, out
// of `certain`.
pub fn curve(tests: [Recall]) -> List<Int> {
  claim every age, share in result { rounds_up_to(survival(tests, age), share) }
  claim every test in tests { test.age < result.size }
  claim result.size == 1 or any test in tests { test.age == result.size - 1 }
  claim every share in result { 0 <= share <= certain }
  claim every age in 1..result.size { result[age] <= result[age - 1] }

  // A player who never slipped is never shown as forgetting.
  claim if tests.all(test => not test.has_slipped) {
    every share in result { share == certain }
  }

  oldest = tests.map(test => test.age).max() else 0
  var shares: List<Int> = [certain]

  // The fraction is kept exact, since rounding at each age can take a share across one half.
  var part = Integer.from_int(1), whole = Integer.from_int(1)
  for age in 1..=oldest {
    invariant shares.size == age
    invariant every done, share in shares { rounds_up_to(survival(tests, done), share) }
    invariant every done in 1..shares.size { shares[done] <= shares[done - 1] }
    invariant part.value() == survival(tests, age - 1).part
    invariant whole.value() == survival(tests, age - 1).whole
    invariant 0 <= part.value() <= whole.value() and whole.value() > 0
    invariant if tests.all(test => not test.has_slipped) { part.value() == whole.value() }

    slipped = tests.count(test => test.has_slipped and test.age == age)
    lasted = tests.count(test => test.age > age or (test.age == age and not test.has_slipped))
    prove lasted + slipped == tests.count(test => test.age >= age)
    prove lasted + slipped > 0
    prove certain * part.value() <= shares[age - 1] * whole.value()
    part = part.mul_int(lasted)
    whole = whole.mul_int(lasted + slipped)
    prove certain * part.value() <= shares[age - 1] * whole.value()
    shares.push(share_of(part, whole))
    prove shares[age] <= shares[age - 1]
  }

  shares
}

// This rounds up, so that it's over half of `certain` just when the fraction is over one half.
fn share_of(part: Integer, whole: Integer) -> Int {
  proved require 0 <= part.value() <= whole.value() and whole.value() > 0
  claim rounds_up_to(Fraction { part: part.value(), whole: whole.value() }, result)
  claim 0 <= result <= certain
  claim if part.value() == whole.value() { result == certain }

  share = part.mul_int(certain).div_rounded(whole, :ceiling) else panic("no visit reached this age")
  share.to_int() else panic("a share is never more than certain")
}

pub type Span = untested | at_least(hops: Int) | about(hops: Int)

spec fn most_lasted(tests: [Recall], age: Int) -> Bool {
  survival(tests, age).part * 2 > survival(tests, age).whole
}

// The greatest age to which more than half of the visits lasted, as far as any was tested.
pub spec fn is_span_of(tests: [Recall], figure: Span) -> Bool {
  opaque

  :about(hops) | :at_least(hops) = figure else return tests.size == 0
  was_reached = tests.size > 0 and (hops == 0 or any test in tests { test.age >= hops })
  has_older = any test in tests { test.age > hops }
  is_greatest = if figure is :about(_) {
    has_older and not most_lasted(tests, hops + 1)
  } else {
    not has_older
  }

  hops >= 0 and was_reached and is_greatest and every age in 0..=hops { most_lasted(tests, age) }
}

pub fn span(tests: [Recall]) -> Span {
  claim is_span_of(tests, result)

  // Nobody is told that their memory ran out, except at an age when they did slip.
  claim if result is :about(hops) {
    any test in tests { test.has_slipped and test.age == hops + 1 }
  }

  if tests.is_empty() { return :untested }
  shares = curve(tests)
  prove every age, share in shares { (share * 2 > certain) == most_lasted(tests, age) } by {
    rounding_keeps_half(survival(tests, age), share)
  }

  prove every age in 1..shares.size {
    if most_lasted(tests, age - 1) and not most_lasted(tests, age) {
      any test in tests { test.has_slipped and test.age == age }
    }
  } by {
    fades_only_at_a_slip(tests, age)
  }

  prove most_lasted(tests, 0)
  faded_at = shares.find_where(share => share * 2 <= certain) else return :at_least(shares.size - 1)
  :about(faded_at - 1)
}

proof fn rounding_keeps_half(exact: Fraction, share: Int) {
  require rounds_up_to(exact, share)
  claim (share * 2 > certain) == (exact.part * 2 > exact.whole)
}

proof fn fades_only_at_a_slip(tests: [Recall], age: Int) {
  require age >= 1 and any test in tests { test.age >= age }
  require most_lasted(tests, age - 1) and not most_lasted(tests, age)
  claim any test in tests { test.has_slipped and test.age == age }
}
