// The morning that's being played.
import ./rules/round { Hop, replay }
import ./rules/tree { grow }
import ./scene/leap { Leap }

const leap_milliseconds = 480.0

var hops: List<Hop> = []
pub var is_reviewing = false
pub var leap: Leap? = none

pub live tree = grow(:inga, 1)
pub live round = replay(@tree, @hops)

pub fn show_review() { @is_reviewing = @round.is_noon() }

// The trunk turns under the pointer during a hop, so a second press would land on the wrong hole.
pub action make(hop: Hop) {
  skip if running

  if not @round.allows(hop) { return }
  await fly(Leap { from: @round.spot, to: @round.landing(hop), progress: 0.0 })
  @hops.push(hop)
}

fn fly(path: Leap) {
  if Window.matches_media("(prefers-reduced-motion: reduce)") {
    await sleep(250ms)
    return
  }

  start = await Window.next_frame()
  var progress = 0.0
  while progress < 1.0 {
    @leap = Leap { ..path, progress }
    now = await Window.next_frame()
    progress = (now - start) / leap_milliseconds
  }

  @leap = none
}
