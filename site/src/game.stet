// The morning that's being played.
import page
import router
import storage
import widgets/dialog
import widgets/toasts
import ./diary/diary
import ./kept_page { KeptPages }
import ./rules/morning { Morning, resumed }
import ./rules/rivals { Rivals }
import ./rules/round { Hop, replay }
import ./rules/tree { grow }
import ./rules/tree_name { TreeName, read_code }
import ./scene/leap { Leap }
import ./seeds { todays_seed }
import ./sound

const leap_milliseconds = 480.0

// Each tab keeps its own morning for a reload, and the latest of them all is kept for a new tab.
var first_morning = new_morning(TreeName { species: :inga, seed: todays_seed() })
live own = storage.slot("tab-morning", @first_morning, area: :session, shows_notice: false)
live latest = storage.slot("morning", @first_morning, shows_notice: false)
pub live has_failed_to_save = @own.has_failed or @latest.has_failed

var playing = resumed(@own.found else @latest.value, @latest.value)
pub var is_reviewing = false
pub var leap: Leap? = none

pub live name = @playing.tree
pub live tree = grow(@name.species, @name.seed)
pub live round = replay(@tree, @playing.hops)
pub live entry_id = @playing.entry_id
pub live can_take_back = @playing.can_take_back(@round)
pub live has_just_taken_back = @playing.taken_back_at == @round.hops.size

live others = Rivals(@tree)

// The noon map is what a morning is played for, so it isn't over until that's open.
pub live is_under_way = not @round.hops.is_empty() and not @is_reviewing

pub live is_partway = not @round.hops.is_empty() and not @round.is_noon()

// Whether a map of this tree would give away the morning that's being played.
pub fn is_partway_up(other: TreeName) -> Bool { @is_partway and other == @name }

fn new_morning(take chosen: TreeName) -> Morning { Morning { tree: chosen, id: page.uuid() } }

pub fn start(take chosen: TreeName) {
  make.stop()
  @leap = none
  @is_reviewing = false
  play_and_save(new_morning(chosen))
}

fn play_and_save(take changed: Morning) {
  @playing = changed
  @own.set(@playing)
  @latest.set(@playing)
  KeptPages.discard_all()
}

// A hop that was in the air would otherwise land, and be saved, as Back shows the page.
task stop_once_left {
  run while kept_page.has_been_left

  make.stop()
}

// Another tab may replace the latest morning before this one has made a hop.
task keep_resumed_morning {
  if @playing.has_ever_hopped() { @own.set(@playing) }
}

task check_resumed_entry {
  if @entry_id is some(id) { diary.check_for(id, @name) }
}

// Grandmother takes a moment to work out, and the last hop's score shouldn't have to wait for her.
task work_out_rivals {
  run while @round.hops.size == @tree.hops - 1

  await sleep(20ms)
  _ = @others
}

task follow_link {
  code = router.query("tree") else return

  // The link is used up, or a reload would come back to it from a later tree.
  router.replace("/")
  linked = read_code(code) else {
    toasts.show("That link doesn't name a tree.", kind: :warning)
    return
  }

  is_playing_it = linked == @name and @playing.has_ever_hopped() and not @round.is_noon()
  if is_playing_it { return }
  if @is_under_way and not await agrees_to_leave(linked) { return }
  start(linked)
}

pub fn agrees_to_leave(next: TreeName) -> Bool {
  detail = "This ends your morning on {@name.title()}."
  await dialog.confirm(
    "Climb {next.title()}?",
    detail: detail,
    accept: "Climb it",
    decline: "Stay here",
  )
}

pub fn show_review() { @is_reviewing = @round.is_noon() }

// The trunk turns under the pointer during a hop, so a second press would land on the wrong hole.
pub action make(hop: Hop) {
  skip if running

  if not @round.allows(hop) { return }
  await fly(Leap { from: @round.spot, to: @round.landing(hop), progress: 0.0 })
  land(hop)
  if @round.current_sip() is some(sip) { sound.drink(sip) }
}

fn land(hop: Hop) {
  landed = @playing.with_hop(@round, hop)
  id = if landed.hops.size == @tree.hops { some(page.uuid()) } else { none }
  play_and_save(Morning { ..landed, entry_id: id })
  if id is some(new_id) { diary.add(new_id, @playing, @others.standing(@round), Clock.now()) }
}

pub fn take_back() {
  // With reduced motion there's no leap to show that she's in the air.
  if make.running { return }
  if @playing.with_hop_taken_back(@round) is some(earlier) { play_and_save(earlier) }
}

fn fly(path: Leap) {
  if Window.matches_media("(prefers-reduced-motion: reduce)") {
    await sleep(250ms)
    return
  }

  start = await Window.next_frame()
  var progress = 0.0
  while progress < 1.0 {
    @leap = Leap { ..path, progress }
    now = await Window.next_frame()
    progress = (now - start) / leap_milliseconds
  }

  @leap = none
}
