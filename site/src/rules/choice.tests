import ./round { replay }
import ./samples { quick, slow, small_tree, steady, visiting }

// At dawn they hold 4, 10 and 6. The first hop finds 9, 10 and 7, and the second 12 and 10.
test "holes are compared by what she would drink on landing, up to their capacities" {
  expect missed_better(visiting([quick])) == [true]
  expect missed_better(visiting([steady])) == [false]
  expect missed_better(visiting([slow, quick])) == [true, false]
  expect missed_better(visiting([slow, steady])) == [true, true]
}

test "neither of two holes that tie is better, as the quick and the steady one do at 10" {
  round = visiting([slow, quick, slow, each(quick, steady)])
  expect round.current_sip()?.drops == 10 and not missed_better(round)[3]
}

test "a hole behind the trunk isn't compared, and circling misses nothing" {
  hops: List<Hop> = [:circle_right, :circle_right, :to_hole(slow), :circle_right, :circle_right]
  expect missed_better(replay(small_tree(5), hops)) == [false, false, false, false, false]
}

// The quick hole would have 5 drops again to the slow one's 2, but she can't hop on the spot.
test "the hole that she's at isn't compared" {
  sites = small_tree(3).sites
  tree = Tree { ..small_tree(3), sites: [sites[quick], sites[slow]] }
  expect missed_better(replay(tree, [:to_hole(1), :to_hole(0), :to_hole(1)]))
    == [true, false, false]
}
