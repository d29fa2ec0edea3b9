import random
import ./memory { Recall }
import ./review { Review }
import ./round { replay }
import ./samples { sample_entry, wandering }

fn news_of_each(entries: [Entry]) -> List<News> {
  List.filled_by(entries.size, at => news_of(entries[at], entries[..at]))
}

test "a repeat has the species and the number of an earlier entry" {
  entries = [sample_entry(:inga, 1), sample_entry(:cedro, 1), sample_entry(:inga, 2)]
  expect repeats(entries + entries[..2]) == [false, false, false, true, true]
  expect first_climbs(entries + entries[..2], :inga) == [entries[0], entries[2]]
}

test "a best has to beat every earlier first climb of its species, and nothing else" {
  entries = [
    sample_entry(:inga, 1, score: 50),
    sample_entry(:cedro, 1, score: 90),
    sample_entry(:inga, 2, score: 50),
    sample_entry(:inga, 1, score: 99),
    sample_entry(:inga, 3, score: 51),
    sample_entry(:inga, 4, score: 10),
    sample_entry(:inga, 5, score: 51),
  ]
  expect news_of_each(entries)
    == [News.nothing, :nothing, :nothing, :repeat(2, 524), :best_yet, :nothing, :nothing]
}

test "a repeat is set beside the most that was drunk on its tree before" {
  entries = [300, 500, 100, 200].map(drops => Entry { ..sample_entry(:inga, 1), drops })
  expect news_of_each(entries) == [News.nothing, :repeat(2, 300), :repeat(3, 500), :repeat(4, 500)]
}

// There are few trees and few scores, so that repeats and ties are common.
fn random_entry(edit rng: random.Rng) -> Entry {
  species = Species.all[rng.below(2)]
  sample = sample_entry(species, 1 + rng.below(8), score: rng.below(12) * 9)
  played = wandering(grow(species, sample.tree.seed), rng.bytes(species.hops))
  Entry { ..sample, hops: played.hops, drops: played.drunk() }
}

test "a species' figures match a plain model, which throws the repeats away first" {
  set_time_limit(120s)
  var rng = random.new(each(0..20))
  entries = List.filled_by(rng.below(40), _ => random_entry(edit rng))

  var kept = List<Entry>()
  for entry in entries {
    is_new = kept.all(other => other.tree.seed != entry.tree.seed)
    if entry.tree.species == :inga and is_new { kept.push(entry) }
  }

  expect (progress_on(entries, :inga) is none) == kept.is_empty()
  found = progress_on(entries, :inga) else return
  expect found.scores == kept.map(entry => entry.score)
  expect found.best == kept.sorted_by(entry => -Int(entry.score))[0]

  while kept.size > 5 { _ = kept.remove(0) }
  trees = kept.map(entry => grow(:inga, entry.tree.seed))
  var tests = List<Recall>()
  for i, entry in kept { tests.append(Review(replay(trees[i], entry.hops)).recalls) }
  expect found.average == kept.sum(entry => Int(entry.score)) / kept.size
  expect found.memory == span(tests)
  expect found.baby_memory == span(trees.flat_map(tree => baby_recalls(tree)))
}
