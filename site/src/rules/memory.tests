import random
import ./round { replay }
import ./samples { drinks_on_offer, quick, slow, small_tree, steady, visiting, wandering }
import ./tree { Seed, Species, Tree, grow }

fn held(age: Int) -> Recall { Recall { hole: slow, age, has_slipped: false } }
fn slip(age: Int) -> Recall { Recall { hole: slow, age, has_slipped: true } }

test "a visit isn't tested until its hole's rate is known" {
  expect recalls(visiting([slow, quick, steady, slow])) == []
  expect span([]) == :untested
}

test "going back too soon is a slip, and passing the hole by is remembering" {
  round = visiting([slow, quick, slow, quick, steady, slow, quick, steady, quick, steady])
  expect recalls(round) == [slip(3), held(4)]
}

// She circles to and fro, with the slow hole and a fuller one always in reach.
test "a visit stops being tested once its hole is half full" {
  var hops: List<Hop> = [:to_hole(slow), :to_hole(quick), :to_hole(slow)]
  for _ in 0..4 { hops.extend([:circle_left, :circle_right]) }
  expect recalls(replay(small_tree(11), hops)) == [held(6)]
}

// At the ninth hop the slow hole holds 6, and so does the only other one in reach.
test "a hole that holds the most in reach isn't tested, whether she goes there or not" {
  start = [slow, quick, slow, quick, steady, quick, steady, quick]
  expect recalls(visiting(start + [steady, quick, slow])) == [held(5)]
  expect recalls(visiting(start + [slow])) == [held(5)]
}

test "a hole that's out of sight tests nothing" {
  hops: List<Hop> = [
    :to_hole(slow),
    :to_hole(quick),
    :to_hole(slow),
    :circle_right,
    :circle_right,
    :circle_right,
    :circle_left,
  ]
  expect recalls(replay(small_tree(9), hops)) == [held(2)]
}

test "the curve counts a visit only for the ages that it reached" {
  tests = [held(2), slip(3), held(3), slip(5), held(6)]
  expect curve(tests) == [10_000, 10_000, 10_000, 7500, 7500, 3750, 3750]
  expect span(tests) == :about(4)
}

test "one early slip doesn't outweigh a good morning" {
  expect span([slip(2), held(9), held(11)]) == :at_least(11)
}

test "exactly half isn't most" { expect span([slip(2), held(9)]) == :about(1) }

// This came from a morning on Kapok 1279. The share that lasted from 9 to 13 hops is
// 28/29 * 16/20 * 12/13 * 9/11 * 6/7, which is 50.002%.
test "a share that's only just over half is still most" {
  holds = [2, 2, 2, 2, 3, 3, 3, 3, 4, 4, 4, 5, 8, 8, 13, 16, 18, 18, 19]
  slips = [2, 4, 4, 4, 4, 5, 6, 6, 9, 14]
  expect span(holds.map(held) + slips.map(slip)) == :about(13)
}

// A plain model, which goes by the tree and the list of hops alone. It takes each visit in turn,
// and looks ahead for the last hop that tested it. Here hops are counted from 0.
fn modeled_recalls(tree: Tree, hops: [Hop], hole: Int) -> List<Recall> {
  site = tree.sites[hole]
  var found = List<Recall>(), previous: Int? = none, is_known = false
  for visited, hop in hops {
    if hop != :to_hole(hole) { continue }
    if previous is some(before) and (visited - before) * site.flow.rate < site.flow.capacity {
      is_known = true
    }

    previous = visited

    var last_test: Recall? = none
    for later in visited + 1..hops.size {
      (age, went_back) = (later - visited, hops[later] == hop)
      can_see = (side_after(tree, hops[..later]) - site.spot.side).floor_mod(10) is 0..=2 | 8..=9
      drops = age * site.flow.rate
      if is_known and can_see and age >= 2 and drops * 2 < site.flow.capacity {
        if drinks_on_offer(tree, hops[..later]).any((_, other) => other > drops) {
          last_test = Recall { hole, age, has_slipped: went_back }
        }
      }

      if went_back { break }
    }

    if last_test is some(recall) { found.push(recall) }
  }

  found
}

fn side_after(tree: Tree, hops: [Hop]) -> Int {
  latest = hops.last() else return 0
  match latest {
    :to_hole(hole) => tree.sites[hole].spot.side
    :circle_left => side_after(tree, hops[..hops.size - 1]) - 2
    :circle_right => side_after(tree, hops[..hops.size - 1]) + 2
  }
}

fn expect_modeled_recalls(round: Round) {
  holes = List.filled_by(round.holes.size, hole => hole)
  expect recalls(round).sorted_by(recall => recall.hole)
    == holes.flat_map(hole => modeled_recalls(round.tree, round.hops, hole))
}

test "whole mornings test the same visits as the plain model, at the same ages" (
  species: Species,
  seed: Seed,
) {
  var rng = random.new(seed)
  expect_modeled_recalls(wandering(grow(species, seed), rng.bytes(60)))
}

test "so do mornings on the small tree, where returns come quickly" (choices: List<u8>) {
  expect_modeled_recalls(wandering(small_tree(40), choices))
}
