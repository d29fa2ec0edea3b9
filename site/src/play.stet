// The screen on which the morning is played.
import icons { Icon }
import ./current
import ./flight
import ./game
import ./help { Basics }
import ./narration { in_hops, latest_remark, taken_back, time_of_day }
import ./scene/forest { Forest }
import ./scene/scene { Scene }

pub view Play(shows_keys: Bool) {
  live daylight = F64(current.round.hops.size) / F64(current.tree.hops)
  live facing = flight.leap?.facing() else F64(current.round.spot.side)

  <main class="play">
    <Forest daylight={@daylight} facing={@facing}/>
    <aside><h2>"Breakfast is in the bark"</h2><Basics/></aside>
    <div class="stage">
      <Scene
        round={current.round}
        seed={current.name.seed}
        leap={flight.leap}
        shows_keys={shows_keys}
        on.choose={game.make(:to_hole(value))}
      />
    </div>
    <Tally/>
    <Controls/>
  </main>
}

view Tally() {
  live made = current.round.hops.size

  <div class="tally">
    <p class="clock">
      <strong>{time_of_day(@made, current.tree.hops)}</strong>
      <span>"{in_hops(current.tree.hops - @made)} to noon"</span>
    </p>
    // Up here it's clear of the holes, and far from a thumb that's reaching for "Circle".
    if not current.round.is_noon() {
      <button disabled={not game.can_take_back} on.click={game.take_back()}>"Take back"</button>
    }
    <p class="drunk">
      <strong>{current.round.drunk().with_commas()}</strong><span>"drops drunk"</span>
    </p>
  </div>
}

view Controls() {
  live remark = if game.has_just_taken_back { taken_back } else { latest_remark(current.round) }
  live is_noon = current.round.is_noon()

  <div class="controls">
    if not @is_noon {
      <button aria-label="Circle left" on.click={game.make(:circle_left)}>
        <Icon name={icons.undo_2}/>"Circle"<small>"1 hop"</small>
      </button>
    }
    <p class="remark" role="status">
      <strong>{@remark.headline}</strong><span>{@remark.detail}</span>
    </p>
    if @is_noon {
      <button class="primary" autofocus on.click={game.show_review()}>
        <Icon name={icons.map}/>"See the noon map"
      </button>
    } else {
      <button aria-label="Circle right" on.click={game.make(:circle_right)}>
        <Icon name={icons.redo_2}/>"Circle"<small>"1 hop"</small>
      </button>
    }
  </div>
}
