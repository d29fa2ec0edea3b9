// The player's moves: starting a morning, hopping, taking a hop back, and opening the review.
import page
import ./current
import ./diary/entering
import ./flight
import ./kept_page
import ./rules/morning { Morning }
import ./rules/round { Hop }
import ./rules/tree_name { TreeName }
import ./sound

pub var is_reviewing = false

pub live can_take_back = current.morning.can_take_back(current.round)
pub live has_just_taken_back = current.morning.taken_back_at == current.round.hops.size

pub fn start(take chosen: TreeName) {
  make.stop()
  flight.end()
  @is_reviewing = false
  current.change_to(current.new_morning(chosen))
}

// The trunk turns under the pointer during a hop, so a second press would land on the wrong hole.
pub action make(hop: Hop) {
  skip if running

  if not current.round.allows(hop) { return }
  await flight.fly(current.round.spot, current.round.landing(hop))
  land(hop)
  if current.round.current_sip() is some(sip) { sound.drink(sip) }
}

// A hop that was in the air would otherwise land, and be saved, as Back shows the page.
task stop_once_left {
  run while kept_page.has_been_left

  make.stop()
}

fn land(hop: Hop) {
  landed = current.morning.with_hop(current.round, hop)
  entry_id = if landed.hops.size == current.tree.hops { some(page.uuid()) } else { none }
  current.change_to(Morning { ..landed, entry_id })
  if entry_id is some(new_entry_id) { entering.enter(new_entry_id) }
}

pub fn take_back() {
  // With reduced motion there's no leap to show that she's in the air.
  if make.running { return }
  earlier = current.morning.with_hop_taken_back(current.round) else return
  current.change_to(earlier)
}

pub fn show_review() { @is_reviewing = current.round.is_noon() }
