// Times a hop, from the press until she lands.
import ./rules/trunk { Spot }
import ./scene/leap { Leap }

const leap_milliseconds = 480.0

// With reduced motion the trunk turns all at once. She still takes long enough to land that the
// second press of a double click is ignored, and doesn't go to whichever hole has come under it.
const time_without_leap = 250ms

pub var leap: Leap? = none

pub fn fly(from: Spot, to: Spot) {
  if Window.matches_media("(prefers-reduced-motion: reduce)") {
    await sleep(time_without_leap)
    return
  }

  start = await Window.next_frame()
  var progress = 0.0
  while progress < 1.0 {
    @leap = Leap { from, to, progress }
    now = await Window.next_frame()
    progress = (now - start) / leap_milliseconds
  }

  end()
}

pub fn end() { @leap = none }
