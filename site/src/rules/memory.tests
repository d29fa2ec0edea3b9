import ./round { Hop, replay }
import ./samples { quick, slow, small_tree, steady, visiting }

fn held(age: Int) -> Recall { Recall { hole: slow, age, has_slipped: false } }
fn slip(age: Int) -> Recall { Recall { hole: slow, age, has_slipped: true } }

test "a visit isn't tested until its hole's rate is known" {
  expect recalls(visiting([slow, quick, steady, slow])) == []
  expect span([]) == :untested
}

test "going back too soon is a slip, and passing the hole by is remembering" {
  round = visiting([slow, quick, slow, quick, steady, slow, quick, steady, quick, steady])
  expect recalls(round) == [slip(3), held(4)]
}

test "a visit stops being tested once its hole is half full" {
  round = visiting([slow, quick, slow, quick, steady, quick, steady, quick, steady, quick, slow])
  expect recalls(round) == [held(6)]
}

test "a hole that's out of sight tests nothing" {
  hops: List<Hop> = [
    :to_hole(slow),
    :to_hole(quick),
    :to_hole(slow),
    :circle_right,
    :circle_right,
    :circle_right,
    :circle_left,
  ]
  expect recalls(replay(small_tree(9), hops)) == [held(2)]
}

test "the curve counts a visit only for the ages that it reached" {
  tests = [held(2), slip(3), held(3), slip(5), held(6)]
  expect curve(tests) == [10_000, 10_000, 10_000, 7500, 7500, 3750, 3750]
  expect span(tests) == :about(4)
}

test "one early slip doesn't outweigh a good morning" {
  expect span([slip(2), held(9), held(11)]) == :at_least(11)
}

test "exactly half isn't most" { expect span([slip(2), held(9)]) == :about(1) }

// This came from a morning on Kapok 1279. The share that lasted from 9 to 13 hops is
// 28/29 * 16/20 * 12/13 * 9/11 * 6/7, which is 50.002%.
test "a share that's only just over half is still most" {
  holds = [2, 2, 2, 2, 3, 3, 3, 3, 4, 4, 4, 5, 8, 8, 13, 16, 18, 18, 19]
  slips = [2, 4, 4, 4, 4, 5, 6, 6, 9, 14]
  expect span(holds.map(held) + slips.map(slip)) == :about(13)
}
