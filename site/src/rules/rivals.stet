// Two other marmosets spend the morning on the same tree, to give the player's total a meaning.
import random
import ./memory { Recall, Span, recalls, span }
import ./round { Round }
import ./tree { Tree }

const hops_planned = 3
const baby_morning_count = 20

// Grandmother knows what's in every hole, and plans a few hops ahead. She's good, but not perfect.
pub fn grandmother(tree: Tree) -> Round {
  var round = Round(tree)
  while not round.is_noon() {
    best = round.holes_in_reach().max_by(hole => best_total(round, hole, hops_planned))
    hop_or_circle(edit round, best)
  }

  round
}

// The most that she could have drunk after this many more hops, starting with one to this hole.
fn best_total(round: Round, hole: Int, hops: Int) -> Int {
  var after = copy round
  hop_or_circle(edit after, hole)
  if hops == 1 { return after.drunk() }
  after.holes_in_reach().map(next => best_total(after, next, hops - 1)).max() else after.drunk()
}

// The baby remembers nothing, and hops to any hole in sight.
fn baby_mornings(tree: Tree) -> List<Round> {
  var rng = random.new(1), mornings = List<Round>()
  for _ in 0..baby_morning_count {
    var round = Round(tree)
    while not round.is_noon() {
      choice = rng.choice(round.holes_in_reach())
      hop_or_circle(edit round, choice)
    }

    mornings.push(round)
  }

  mornings
}

// What he drinks on average.
pub fn baby_total(tree: Tree) -> Int {
  baby_mornings(tree).sum(round => round.drunk()) / baby_morning_count
}

// The memory figure that luck alone scores, from one curve of the tests in all of his mornings.
pub fn baby_memory(tree: Tree) -> Span { span(baby_recalls(tree)) }

pub fn baby_recalls(tree: Tree) -> List<Recall> {
  baby_mornings(tree).flat_map(round => recalls(round))
}

pub fn is_no_better_than_luck(player: Span, baby: Span) -> Bool {
  // Nobody is told so whose memory wasn't seen to run out, or outlasted the baby's figure.
  claim if player is :untested | :at_least(_) or baby is :untested { not result }
  claim if player is :about(hops) and baby is :about(luck) | :at_least(luck) {
    result == (hops <= luck)
  }

  :about(hops) = player else return false
  :about(luck) | :at_least(luck) = baby else return false
  hops <= luck
}

fn hop_or_circle(edit round: Round, hole: Int?) {
  was_allowed = round.make(if hole is some(chosen) { :to_hole(chosen) } else { :circle_right })
  if not was_allowed { panic("a rival chose a hole that's out of reach") }
}

pub data Standing { player: Int, baby: Int, grandmother: Int }

// What the two of them make of one tree. It's slow to work out, and the same for every morning
// there.
pub data Rivals { baby_total: Int, grandmother: Round }

pub fn Rivals.new(tree: Tree) -> Rivals {
  Rivals { baby_total: baby_total(tree), grandmother: grandmother(tree) }
}

pub fn Rivals.standing(self, played: Round) -> Standing {
  Standing { player: played.drunk(), baby: @baby_total, grandmother: @grandmother.drunk() }
}

pub type Score = Int where 0 <= it <= 100

// The percentage of the way that the player got from the baby's total to Grandmother's.
pub fn Standing.score(self) -> Score {
  spec way = @grandmother - @baby
  claim (result == 100) == (@player >= @grandmother)
  claim if @player < @grandmother and @player <= @baby { result == 0 }
  claim if @baby < @player < @grandmother {
    result * way <= (@player - @baby) * 100 < (result + 1) * way
  }

  if @player >= @grandmother { return 100 }
  if @player <= @baby { return 0 }
  (@player - @baby) * 100 / (@grandmother - @baby)
}

// Nobody scores less for drinking more.
pub proof fn more_never_scores_less(standing: Standing, more: Int) {
  require more >= standing.player
  claim Standing { ..standing, player: more }.score() >= standing.score()
}

pub table Rank | title: Str {
  peckish      | "A hungry morning"
  learning     | "Getting the hang of it"
  well_fed     | "A well-fed marmoset"
  expert       | "You know this tree by heart"
  unrivaled    | "Grandmother has met her match"
}

// A rank goes by how much of the way the player got from the baby's total to Grandmother's.
pub fn Standing.rank(self) -> Rank {
  if @player >= @grandmother { return :unrivaled }
  if @player <= @baby { return :peckish }
  match @score() {
    0..=39 => :learning
    40..=74 => :well_fed
    else => :expert
  }
}
