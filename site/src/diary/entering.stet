// Enters this tab's morning in the diary.
import ../current
import ../rules/rivals { Rivals }
import ./diary

// This is just over one frame, which lets the browser draw the hop that has landed.
const time_to_draw = 20ms

live others = Rivals(current.tree)

// The last hop's score shouldn't have to wait for Grandmother, so she's worked out a hop earlier.
// That holds the page up for a moment.
task work_out_rivals {
  run while current.round.hops.size == current.tree.hops - 1

  await sleep(time_to_draw)
  _ = @others
}

pub fn enter(entry_id: Text) {
  diary.add(entry_id, current.morning, @others.standing(current.round), Clock.now())
}

task check_resumed_entry {
  if current.morning.entry_id is some(entry_id) { diary.check_for(entry_id, current.name) }
}
