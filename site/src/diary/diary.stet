// The diary that all tabs share.
import locale
import storage
import time
import ../rules/entry { Diary, Entry, next_order }
import ../rules/morning { Morning }
import ../rules/rivals { Standing }
import ../rules/tree_name { TreeName }

const time_to_store = 2s

// Each entry has a record of its own, so no tab writes over another's, and damage costs just one.
live stored = storage.records<Entry>("diary", shows_notice: false)

pub live contents = Diary(@stored.all)
pub live damaged_count = @stored.unreadable.size + @stored.all.size - @contents.ids.size
pub live is_loading = @stored.is_loading
pub live is_unavailable = @stored.is_unavailable

// A finished morning that couldn't be added. It's reported until the player dismisses it.
pub data Loss { key id: Text, tree: TreeName }
pub var losses = List<Loss>()

pub fn dismiss(id: Str) { @losses.retain(loss => loss.id != id) }

pub action add(id: Text, finished: Morning, standing: Standing, now: Moment) {
  queue if running

  was_failing = @stored.has_failed
  @stored.set(id, Entry {
    tree: finished.tree,
    hops: finished.hops,
    date: locale.local_date(now) else time.date(now),
    order: next_order(@stored.all.map((_, it) => it.order), now.ms()),
    drops: standing.player,
    score: standing.score(),
  })

  // An earlier failure shows until a save succeeds, so it says nothing of this one at first.
  if was_failing { await sleep(time_to_store) }
  await until @stored.is_saved or @stored.has_failed
  if @stored.is_saved { return }

  // Left there, it would look as if it had been kept, and be gone after a reload.
  @stored.remove(id)
  @losses.push(Loss { id, tree: finished.tree })
}

// The page may have been left before its entry reached the disk.
pub action check_for(id: Text, tree: TreeName) {
  skip if running

  await until not @stored.is_loading

  // The tab that finished the morning may still be storing it.
  await sleep(time_to_store)
  is_there = @stored.all.has(id) or @stored.unreadable.has(id)
  if not is_there and not @stored.is_unavailable { @losses.push(Loss { id, tree }) }
}
