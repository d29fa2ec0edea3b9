// What the diary's entries add up to. Every list of them here is in order, from the earliest.
import ./entry { Entry }
import ./memory { Span, recalls, span }
import ./rivals { Score, baby_recalls }
import ./tree { Species, grow }
import ./tree_name { TreeName }

const recent_count = 5

spec fn is_repeat(entries: [Entry], at: Int) -> Bool {
  entries[..at].any(earlier => earlier.tree == entries[at].tree)
}

// For each entry, whether an earlier one has the same tree.
pub fn repeats(entries: [Entry]) -> List<Bool> {
  claim result.size == entries.size
  claim every at, mark in result { mark == is_repeat(entries, at) }

  var seen = Set<TreeName>(), marks = List<Bool>()
  for at, entry in entries {
    invariant every tree: TreeName {
      seen.has(tree) == entries[..at].any(earlier => earlier.tree == tree)
    }

    marks.push(seen.has(entry.tree))
    seen.add(entry.tree)
  }

  marks
}

spec fn firsts(entries: [Entry], species: Species) -> [Entry] {
  latest = entries.last() else return []
  earlier = firsts(entries[..entries.size - 1], species)
  if latest.tree.species == species and not is_repeat(entries, entries.size - 1) {
    earlier + [latest]
  } else {
    earlier
  }
}

pub fn first_climbs(entries: [Entry], species: Species) -> List<Entry> {
  claim result == firsts(entries, species)

  var found = List<Entry>()
  for at, is_again in repeats(entries) {
    if entries[at].tree.species == species and not is_again { found.push(entries[at]) }
  }

  found
}

// How she's getting on with one species. The average and both memory figures are of the last
// `recent` climbs.
pub data Progress {
  scores: List<Score>,
  best: Entry,
  recent: Int,
  average: Int,
  memory: Span,
  baby_memory: Span,
}

pub fn progress_on(entries: [Entry], species: Species) -> Progress? {
  claim (result is none) == every entry in entries { entry.tree.species != species }

  spec climbs = firsts(entries, species)
  claim if result is some(it) { it.scores == climbs.map(climb => climb.score) }

  // The best is the earliest of those with the highest score.
  claim if result is some(it) {
    (every climb in climbs { climb.score <= it.best.score }) and any at in 0..climbs.size {
      climbs[at] == it.best and every before in 0..at { climbs[before].score < it.best.score }
    }
  }

  claim if result is some(it) {
    total = climbs[climbs.size - it.recent..].sum(climb => Int(climb.score))
    it.recent == min(5, climbs.size)
      and it.average * it.recent <= total < (it.average + 1) * it.recent
  }

  sum_up(first_climbs(entries, species))
}

fn sum_up(climbs: [Entry]) -> Progress? {
  best = try climbs.max_by(climb => climb.score)
  recent = climbs[max(0, climbs.size - recent_count)..]
  Progress {
    scores: climbs.map(climb => climb.score),
    best,
    recent: recent.size,
    average: recent.sum(climb => Int(climb.score)) / recent.size,
    memory: span(recent.flat_map(climb => recalls(climb.round()))),
    baby_memory: span(
      recent.flat_map(climb => baby_recalls(grow(climb.tree.species, climb.tree.seed)))
    ),
  }
}

// Wherever a repeat is in the diary, every species' figures are what they would be without it.
pub proof fn repeats_change_nothing(entries: [Entry], at: Int, without: [Entry], species: Species) {
  require 0 <= at < entries.size and entries[..at].any(earlier => earlier.tree == entries[at].tree)
  require without == entries[..at] + entries[at + 1..]
  claim if progress_on(entries, species) returns figures {
    if progress_on(without, species) returns unrepeated { figures == unrepeated }
  }

  firsts_ignore_a_repeat(entries, at, without, species)
}

proof fn firsts_ignore_a_repeat(entries: [Entry], at: Int, without: [Entry], species: Species) {
  require 0 <= at < entries.size and is_repeat(entries, at)
  require without == entries[..at] + entries[at + 1..]
  claim firsts(entries, species) == firsts(without, species)

  last = entries.size - 1
  if at < last {
    firsts_ignore_a_repeat(entries[..last], at, without[..last - 1], species)
  }
}

// What an entry's review says of it.
pub type News = nothing | best_yet | repeat(climb: Int, best_drops: Int)

// It isn't given the later entries, so it reads the same whatever they are.
pub fn news_of(entry: Entry, earlier: [Entry]) -> News {
  claim (result is :repeat(_, _)) == any other in earlier { other.tree == entry.tree }
  claim if result is :repeat(climb, best_drops) {
    climb == 1 + earlier.count(other => other.tree == entry.tree)
      and (any other in earlier { other.tree == entry.tree and other.drops == best_drops })
      and every other in earlier { other.tree != entry.tree or other.drops <= best_drops }
  }

  spec to_beat = firsts(earlier, entry.tree.species)
  claim if result is not :repeat(_, _) {
    (result == :best_yet)
      == (to_beat.size > 0 and every other in to_beat { other.score < entry.score })
  }

  same_tree = earlier.filter(other => other.tree == entry.tree)
  if same_tree.max_by(other => other.drops) is some(best) {
    return :repeat(same_tree.size + 1, best.drops)
  }

  best = first_climbs(earlier, entry.tree.species).max_by(other => other.score) else return :nothing
  if entry.score > best.score { :best_yet } else { :nothing }
}
