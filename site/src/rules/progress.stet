// What the diary's entries add up to. Every list of them here is in order, from the earliest.
import ./entry { Entry }
import ./morning { TreeName }
import ./tree { Species }

spec fn is_repeat(entries: [Entry], at: Int) -> Bool {
  entries[..at].any(earlier => earlier.tree == entries[at].tree)
}

// For each entry, whether an earlier one has the same tree.
pub fn repeats(entries: [Entry]) -> List<Bool> {
  claim result.size == entries.size
  claim every at, mark in result { mark == is_repeat(entries, at) }

  var seen = Set<TreeName>(), marks = List<Bool>()
  for entry in entries {
    marks.push(seen.has(entry.tree))
    seen.add(entry.tree)
  }

  marks
}

spec fn firsts(entries: [Entry], species: Species) -> [Entry] {
  latest = entries.last() else return []
  earlier = firsts(entries[..entries.size - 1], species)
  if latest.tree.species == species and not is_repeat(entries, entries.size - 1) {
    earlier + [latest]
  } else {
    earlier
  }
}

pub fn first_climbs(entries: [Entry], species: Species) -> List<Entry> {
  claim result == firsts(entries, species)

  var found = List<Entry>()
  for at, is_again in repeats(entries) {
    if entries[at].tree.species == species and not is_again { found.push(entries[at]) }
  }

  found
}

// What an entry's review says of it.
pub type News = nothing | best_yet | repeat(climb: Int, best_drops: Int)

// It isn't given the later entries, so it reads the same whatever they are.
pub fn news_of(entry: Entry, earlier: [Entry]) -> News {
  claim (result is :repeat(_, _)) == any other in earlier { other.tree == entry.tree }
  claim if result is :repeat(climb, best_drops) {
    climb == 1 + earlier.count(other => other.tree == entry.tree)
      and (any other in earlier { other.tree == entry.tree and other.drops == best_drops })
      and every other in earlier { other.tree != entry.tree or other.drops <= best_drops }
  }

  spec to_beat = firsts(earlier, entry.tree.species)
  claim if result is not :repeat(_, _) {
    (result == :best_yet)
      == (to_beat.size > 0 and every other in to_beat { other.score < entry.score })
  }

  same_tree = earlier.filter(other => other.tree == entry.tree)
  if same_tree.max_by(other => other.drops) is some(best) {
    return :repeat(same_tree.size + 1, best.drops)
  }

  best = first_climbs(earlier, entry.tree.species).max_by(other => other.score) else return :nothing
  if entry.score > best.score { :best_yet } else { :nothing }
}
