import ./samples { sample_entry }

fn news_of_each(entries: [Entry]) -> List<News> {
  List.filled_by(entries.size, at => news_of(entries[at], entries[..at]))
}

test "a repeat has the species and the number of an earlier entry" {
  entries = [sample_entry(:inga, 1), sample_entry(:cedro, 1), sample_entry(:inga, 2)]
  expect repeats(entries + entries[..2]) == [false, false, false, true, true]
  expect first_climbs(entries + entries[..2], :inga) == [entries[0], entries[2]]
}

test "a best has to beat every earlier first climb of its species, and nothing else" {
  entries = [
    sample_entry(:inga, 1, score: 50),
    sample_entry(:cedro, 1, score: 90),
    sample_entry(:inga, 2, score: 50),
    sample_entry(:inga, 1, score: 99),
    sample_entry(:inga, 3, score: 51),
    sample_entry(:inga, 4, score: 10),
    sample_entry(:inga, 5, score: 51),
  ]
  expect news_of_each(entries)
    == [News.nothing, :nothing, :nothing, :repeat(2, 524), :best_yet, :nothing, :nothing]
}

test "a repeat is set beside the most that was drunk on its tree before" {
  entries = [300, 500, 100, 200].map(drops => Entry { ..sample_entry(:inga, 1), drops })
  expect news_of_each(entries) == [News.nothing, :repeat(2, 300), :repeat(3, 500), :repeat(4, 500)]
}
