// Starting a morning ends the one that's being played, so the player may be asked first.
import widgets/dialog
import ./current
import ./game
import ./rules/tree_name { TreeName }

// The noon map is what a morning is played for, so there's something to lose until that's open.
// A link asks then, and the chooser warns.
pub live has_unreviewed_hops = not current.round.hops.is_empty() and not game.is_reviewing

pub fn may_leave_by_link(next: TreeName) -> Bool {
  not @has_unreviewed_hops or await agrees_to_leave(next)
}

// From noon on an entry doesn't ask. Whoever presses one is in the diary, which has the map of a
// finished morning too.
pub fn may_leave_by_entry(next: TreeName) -> Bool {
  not current.round.is_between_dawn_and_noon() or await agrees_to_leave(next)
}

fn agrees_to_leave(next: TreeName) -> Bool {
  await dialog.confirm(
    "Climb {next.title()}?",
    detail: "This ends your morning on {current.name.title()}.",
    accept: "Climb it",
    decline: "Stay here",
  )
}
