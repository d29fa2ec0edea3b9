// Plays a morning back on the map, with the sap in every hole on show.
import icons { Icon }
import ../narration { time_of_day }
import ../rules/hole { Hole }
import ../rules/review { letter_of }
import ../rules/round { Round, replay }
import ../rules/trunk { Spot, is_in_sight, side_count, turn_between }
import ../scene/marmoset { Head }
import ./map { Caption, Spread, TrunkMap, placed_at, side_width, x_of, y_of }

const trail_length = 3

pub view Rerun(yours: Round, grandmothers: Round) {
  var is_yours = true
  var hop = 0
  var is_playing = false

  live noon = yours.tree.hops
  live hops = if @is_yours { yours.hops } else { grandmothers.hops }
  live now = replay(yours.tree, @hops[..@hop])

  task play {
    run while @is_playing

    if @hop == @noon { @hop = 0 }
    while @hop < @noon {
      @hop += 1
      await sleep(800ms)
    }

    @is_playing = false
  }

  <div class="transport">
    <button on.click={@is_playing = not @is_playing}>
      if @is_playing {
        <Icon name={icons.pause}/>"Pause"
      } else {
        <Icon name={icons.play}/>"Play"
      }
    </button>
    <input
      type="range"
      aria-label="Hop"
      min="0"
      max={@noon}
      value={edit @hop}
      on.input={@is_playing = false}
    />
  </div>
  <Spread>
    view map() {
      <TrunkMap tree={yours.tree} label="A map of the sap in each hole">
        view mark(hole) { <Level hole={@now.holes[hole]}/> }
        <Whereabouts round={@now}/>
      </TrunkMap>
    }
    <div class="segmented" role="group" aria-label="Whose morning">
      <button aria-pressed={@is_yours} on.click={@is_yours = true}>"Your morning"</button>
      <button aria-pressed={not @is_yours} on.click={@is_yours = false}>"Grandmother's"</button>
    </div>
    <h3>"{time_of_day(@hop, @noon)}, with {@now.drunk().with_commas()} drunk"</h3>
    <p class="commentary">{commentary(@now)}</p>
    <p class="muted">
      "The rings show the sap that the bark hid. The shaded half is out of sight."
    </p>
  </Spread>
}

fn commentary(round: Round) -> Text {
  if round.current_hole() is some(hole) and round.current_sip() is some(sip) {
    return "She drinks {sip.drops} of {sip.capacity} at {letter_of(hole)}, {round.tree.place_of(hole)}."
  }

  "She's at the {round.tree.marks[round.spot.side].landmark.name}."
}

view Level(hole: Hole) {
  <circle class="ring" r="25"/>
  <circle
    class="ring sap"
    r="25"
    pathLength={hole.flow.capacity}
    stroke-dasharray="{hole.drops} {hole.flow.capacity}"
    transform="rotate(-90)"
  />
  <Caption text="{hole.drops} of {hole.flow.capacity}"/>
}

view Whereabouts(round: Round) {
  live route = round.route()

  for side in 0..side_count if not is_in_sight(round.spot.side, side) {
    <rect class="unseen" x={side * side_width} width={side_width} height={map.height}/>
  }
  for age in 1..=min(trail_length, @route.size - 1) {
    <path
      class="trail"
      d={stride(@route[@route.size - age - 1], @route[@route.size - age])}
      opacity={0.8 / F64(age)}
    />
  }
  <g transform="{placed_at(round.spot)} translate(-27 -32) scale(0.55)">
    <Head is_drinking={false}/>
  </g>
}

// A hop off one edge of the map comes back at the other, so it's drawn a lap to each side as well.
fn stride(from: Spot, to: Spot) -> Text {
  (across, down) =
    (turn_between(from.side, to.side) * side_width, y_of(to.level) - y_of(from.level))
  [-1, 0, 1]
    .map(lap => "M{x_of(from.side + lap * side_count)} {y_of(from.level)}l{across} {down}")
    .join("")
}
