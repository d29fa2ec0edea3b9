import random
import ./samples { drinks_on_offer, quick, slow, steady, visiting, wandering }
import ./tree { Seed, Species, grow }

test "a morning that was worked out by hand" {
  review = Review(visiting([slow, quick, slow, quick, slow, steady]))
  expect review.reports.map(report => report.drunk) == [22, 10, 11, 0]
  expect review.reports.map(report => report.spilled) == [2, 18, 0, 2]
  expect review.reports.map(report => report.learned_at) == [some(4), none, some(3), none]
  expect review.neglected().map(report => report.letter) == ["B", "D"]
  expect review.count(:excused) == 1 and review.count(:premature) == 1
  expect review.reports[slow].memory == :about(1) and review.reports[quick].memory == :untested
  expect review.reports[quick].fillings(6).map(it => (it.from_hop, it.to_hop, it.from_drops))
    == [(0, 2, 4), (2, 4, 0), (4, 6, 0)]
}

test "a hole that was never visited is neglected, even if it never spilled" {
  expect Review(visiting([quick, steady])).neglected().map(report => report.letter) == ["C", "D"]
}

test "a hole that spilled just as much as it gave isn't neglected" {
  report = Review(visiting([slow, steady, slow, quick])).reports[quick]
  expect report.drunk == 12 and report.spilled == 12 and not report.is_neglected()
}

// A plain model of one hole, which keeps a list of the rates that the player could still believe.
fn modeled_verdicts(round: Round, hole: Int) -> List<(Int, Verdict, Excuse?)> {
  flow = round.tree.sites[hole].flow
  var believed = List.filled_by(100, rate => rate), last = 0
  var verdicts = List<(Int, Verdict, Excuse?)>()
  for index, hop in round.hops {
    if hop != :to_hole(hole) { continue }
    gap = index + 1 - last
    last = index + 1
    if verdicts.is_empty() {
      verdicts.push((min(flow.capacity, flow.at_dawn + flow.rate * gap), :first_taste, none))
      continue
    }

    drops = min(flow.capacity, flow.rate * gap)
    if drops * 2 >= flow.capacity {
      verdicts.push((drops, :worthwhile, none))
    } else if believed.size > 1 {
      verdicts.push((drops, :excused, some(:rate_unknown)))
    } else if drinks_on_offer(round.tree, round.hops[..index]).all((_, other) => other <= drops) {
      verdicts.push((drops, :excused, some(:nothing_better)))
    } else {
      verdicts.push((drops, :premature, none))
    }

    believed.retain(rate => min(flow.capacity, rate * gap) == drops)
  }

  verdicts
}

test "whole mornings match the plain model, and slips are just the premature returns" (
  species: Species,
  seed: Seed,
) {
  var rng = random.new(seed)
  round = wandering(grow(species, seed), rng.bytes(60))
  review = Review(round)
  for hole, report in review.reports {
    judged = report.visits.map(visit => {
      excuse = if visit.verdict == :excused { some(report.excuse(visit)) } else { none }
      (visit.sip.drops, visit.verdict, excuse)
    })

    expect judged == modeled_verdicts(round, hole)
    slips = review.recalls.filter(recall => recall.hole == hole and recall.has_slipped)
    early = report.visits.filter(visit => visit.verdict == :premature)
    expect slips.map(slip => some(slip.age)) == early.map(visit => visit.sip.gap)
  }
}

test "a player who always takes the fullest hole in reach is never blamed, and never slips" (
  species: Species,
  seed: Seed,
) {
  var round = Round(grow(species, seed))
  while not round.is_noon() {
    drinks = drinks_on_offer(round.tree, round.hops)
    fullest = drinks.keys().max_by(hole => drinks[hole]) else panic("there's a hole in reach")
    expect round.make(:to_hole(fullest))
  }

  review = Review(round)
  expect review.count(:premature) == 0 and not review.recalls.any(recall => recall.has_slipped)
}
