import random
import ./samples { quick, slow, steady, visiting, wandering }
import ./tree { Seed, Species, grow }

test "a morning that was worked out by hand" {
  review = Review(visiting([slow, quick, slow, quick, slow, steady]))
  expect review.reports.map(report => report.drunk) == [22, 10, 11, 0]
  expect review.reports.map(report => report.spilled) == [2, 18, 0, 2]
  expect review.reports.map(report => report.learned_at) == [some(4), none, some(3), none]
  expect review.neglected().map(report => report.letter) == ["B", "D"]
  expect review.count(:excused) == 1 and review.count(:premature) == 1
  expect review.reports[slow].memory == :about(1) and review.reports[quick].memory == :untested
  expect review.reports[quick].fillings(6).map(it => (it.from_hop, it.to_hop, it.from_drops))
    == [(0, 2, 4), (2, 4, 0), (4, 6, 0)]
}

test "a hole that was never visited is neglected, even if it never spilled" {
  expect Review(visiting([quick, steady])).neglected().map(report => report.letter) == ["C", "D"]
}

test "a hole that spilled just as much as it gave isn't neglected" {
  report = Review(visiting([slow, steady, slow, quick])).reports[quick]
  expect report.drunk == 12 and report.spilled == 12 and not report.is_neglected()
}

// A plain model of one hole, which keeps a list of the rates that the player could still believe.
fn modeled_verdicts(round: Round, hole: Int) -> List<(Int, Verdict)> {
  flow = round.tree.sites[hole].flow
  var believed = List.filled_by(100, rate => rate), verdicts = List<(Int, Verdict)>(), last = 0
  for index, hop in round.hops {
    if hop != :to_hole(hole) { continue }
    gap = index + 1 - last
    last = index + 1
    if verdicts.is_empty() {
      verdicts.push((min(flow.capacity, flow.at_dawn + flow.rate * gap), :first_taste))
      continue
    }

    drops = min(flow.capacity, flow.rate * gap)
    blame: Verdict = if believed.size == 1 { :premature } else { :excused }
    verdicts.push((drops, if drops * 2 >= flow.capacity { :worthwhile } else { blame }))
    believed.retain(rate => min(flow.capacity, rate * gap) == drops)
  }

  verdicts
}

test "whole mornings match the plain model, and slips are just the premature returns" (
  species: Species,
  seed: Seed,
) {
  var rng = random.new(seed)
  round = wandering(grow(species, seed), rng.bytes(60))
  review = Review(round)
  for hole, report in review.reports {
    expect report.visits.map(visit => (visit.sip.drops, visit.verdict))
      == modeled_verdicts(round, hole)
    slips = review.recalls.filter(recall => recall.hole == hole and recall.has_slipped)
    early = report.visits.filter(visit => visit.verdict == :premature)
    expect slips.map(slip => some(slip.age)) == early.map(visit => visit.sip.gap)
  }
}
