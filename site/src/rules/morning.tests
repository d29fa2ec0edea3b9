test "a reloaded tab keeps its own entry, when another has finished with the same hops" {
  tree = TreeName { species: :inga, seed: 1 }
  own = Morning { tree, hops: List.filled(36, Hop.circle_left), entry_id: "own" }
  latest = Morning { ..own, entry_id: "other" }
  expect resumed(own, latest) == own
  expect resumed(Morning { tree, hops: own.hops[..35] }, latest) == latest
}

test "mornings that were saved without ids go by their hops, but never take up a new one" {
  own = Morning { tree: TreeName { species: :inga, seed: 1 }, hops: [:circle_left] }
  longer = Morning { ..own, hops: [:circle_left, :circle_left] }
  expect resumed(own, longer) == longer
  expect resumed(own, Morning { ..longer, id: "new" }) == own
}

test "a finished morning doesn't give way to the same hops with one taken back" {
  tree = TreeName { species: :inga, seed: 1 }
  own = Morning { tree, hops: List.filled(36, Hop.circle_left), entry_id: "own" }
  expect resumed(own, Morning { ..own, entry_id: "other", taken_back_at: 3 }) == own
}
