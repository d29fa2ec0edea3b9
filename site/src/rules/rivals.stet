// Two other marmosets spend the morning on the same tree, to give the player's total a meaning.
import random
import ./round { Round }
import ./tree { Tree }

const hops_planned = 3
const baby_mornings = 20

// Grandmother knows what's in every hole, and plans a few hops ahead. She's good, but not perfect.
pub fn grandmother(tree: Tree) -> Round {
  var round = Round(tree)
  while not round.is_noon() {
    best = round.holes_in_reach().max_by(hole => best_total(round, hole, hops_planned))
    hop_or_circle(edit round, best)
  }

  round
}

// The most that she could have drunk after this many more hops, starting with one to this hole.
fn best_total(round: Round, hole: Int, hops: Int) -> Int {
  var after = copy round
  hop_or_circle(edit after, hole)
  if hops == 1 { return after.drunk() }
  after.holes_in_reach().map(next => best_total(after, next, hops - 1)).max() else after.drunk()
}

// The baby remembers nothing, and hops to any hole in sight. This is what he drinks on average.
pub fn baby_total(tree: Tree) -> Int {
  var rng = random.new(1), total = 0
  for _ in 0..baby_mornings {
    var round = Round(tree)
    while not round.is_noon() {
      choice = rng.choice(round.holes_in_reach())
      hop_or_circle(edit round, choice)
    }

    total += round.drunk()
  }

  total / baby_mornings
}

fn hop_or_circle(edit round: Round, hole: Int?) {
  was_allowed = round.make(if hole is some(chosen) { :to_hole(chosen) } else { :circle_right })
  if not was_allowed { panic("a rival chose a hole that's out of reach") }
}

pub data Standing { player: Int, baby: Int, grandmother: Int }

pub table Rank | title: Str {
  peckish      | "A hungry morning"
  learning     | "Getting the hang of it"
  well_fed     | "A well-fed marmoset"
  expert       | "You know this tree by heart"
  unrivaled    | "Grandmother has met her match"
}

// A rank goes by how much of the way the player got from the baby's total to Grandmother's.
pub fn Standing.rank(self) -> Rank {
  if @player >= @grandmother { return :unrivaled }
  if @player <= @baby { return :peckish }
  match (@player - @baby) * 100 / (@grandmother - @baby) {
    0..=39 => :learning
    40..=74 => :well_fed
    else => :expert
  }
}
