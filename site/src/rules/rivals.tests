import ./samples { quick, small_tree, steady }
import ./tree { Seed, Species, grow }

test "Grandmother leaves the quick hole to fill while she drinks from a full one" {
  round = grandmother(small_tree(2))
  expect round.hops == [:to_hole(steady), :to_hole(quick)]
  expect round.drunk() == 22
}

test "the baby's one hop averages between the holes in sight, which hold 9, 10 and 7" {
  expect baby_total(small_tree(1)) == 8
}

test "memory pays on every species" {
  set_time_limit(120s)
  tree = grow(Species.all[each(0..3)], each(1, 2))
  expect grandmother(tree).drunk() * 10 > baby_total(tree) * 12
}

test "the baby's memory figure is what luck scores on that tree" {
  expect Species.all.map(species => baby_memory(grow(species, 1)))
    == [Span.about(3), Span.about(5), Span.about(8)]
  expect baby_memory(small_tree(2)) == :untested
}

test "only an \"about\" figure that's no greater than the baby's is no better than luck" {
  baby = each(Span.about(3), Span.at_least(3))
  players: List<Span> = [:about(2), :about(3), :about(4), :at_least(2), :at_least(4), :untested]
  expect players.filter(player => is_no_better_than_luck(player, baby)) == players[..2]
  expect not players.any(player => is_no_better_than_luck(player, :untested))
}

test "each rank begins at its share of the way from the baby to Grandmother" {
  totals = [0, 100, 101, 139, 140, 174, 175, 199, 200]
  ranks = totals.map(player => Int(Standing { player, baby: 100, grandmother: 200 }.rank()))
  expect ranks == [0, 0, 1, 1, 2, 2, 3, 3, 4]
}

test "a score is the share of the way from the baby to Grandmother, rounded down" {
  totals = [0, 427, 428, 429, 524, 609, 610, 700]
  scores = totals.map(player => Int(Standing { player, baby: 427, grandmother: 610 }.score()))
  expect scores == [0, 0, 0, 1, 53, 99, 100, 100]
}

test "Grandmother's total scores 100, even if the baby did as well" {
  baby = each(200, 250)
  expect Standing { player: 200, baby, grandmother: 200 }.score() == 100
  expect Standing { player: 199, baby, grandmother: 200 }.score() == 0
}
