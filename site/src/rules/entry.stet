// What the diary keeps of a finished morning, and the order that its entries are in.
import json { Json }
import time
import ./rivals { Score }
import ./round { Hop, replay }
import ./tree { grow }
import ./tree_name { TreeName }

// The score is kept because Grandmother is slow to work out, and the drops to show damaged hops.
// A later entry has a greater `order`.
pub data Entry {
  tree: TreeName,
  hops: List<Hop>,
  date: time.Date,
  order: Int,
  drops: Int,
  score: Score,
}

pub Entry is Json

pub fn Entry.round(self) -> round.Round { replay(grow(@tree.species, @tree.seed), @hops) }

fn Entry.is_whole(self) -> Bool {
  played = @round()
  played.is_noon() and played.hops.size == @hops.size and played.drunk() == @drops
}

// The order for a new entry. The clock settles it between tabs that haven't heard of each other.
pub fn next_order(taken: [Int], clock: Int) -> Int {
  claim result >= clock

  // Even if the clock was set back, it never slips in before an entry that's already there.
  claim every order in taken { order < result or order == Int.max_value() }

  latest = taken.filter(order => order < Int.max_value()).max() else return clock
  max(clock, latest + 1)
}

// The entries that aren't damaged, from the earliest, and the key that each is stored under.
pub data Diary { ids: List<Text>, entries: List<Entry> }

pub fn Diary.new(stored: Map<Text, Entry>) -> Diary {
  // Each whole entry is there exactly once, whatever else is stored.
  claim is_permutation(result.ids, stored.keys().filter(id => stored[id].is_whole()))
  claim result.entries.size == result.ids.size
  claim every at, entry in result.entries { stored.get(result.ids[at]) == entry }
  claim every at in 1..result.entries.size {
    result.entries[at - 1].order <= result.entries[at].order
  }

  // The key breaks a tie, so that every tab has the same order.
  whole = stored.keys().filter(id => stored[id].is_whole())
  ids = whole.sorted_by(id => (stored[id].order, id))
  Diary { ids, entries: ids.map(id => stored[id]) }
}

pub data Found { entry: Entry, earlier: [Entry] }

// The entry that's stored under this key, and those that come before it.
pub fn Diary.look_up(self, id: Str) -> Found? {
  at = try @ids.find(id)
  Found { entry: @entries[at], earlier: @entries[..at] }
}
