// The picture that the game is played in.
import ../rules/round { Round }
import ./bark { Bark }
import ./gauge { Gauge }
import ./landmarks { LandmarkArt }
import ./leap { Leap, resting_at }
import ./marmoset { Marmoset }
import ./projection { height_of, on_bark }

pub view Scene(round: Round, seed: Int, leap: Leap?, shows_keys: Bool, on.choose: Int) {
  live pose = leap else resting_at(round.spot)
  live facing = @pose.facing()
  live numbered: List<Int> = if shows_keys and leap is none { round.holes_in_sight() } else { [] }
  live sip = if leap is none { round.current_sip() } else { none }

  <svg class="scene" viewBox="-275 0 550 740" role="group" aria-label="The trunk">
    <Bark seed={seed} facing={@facing}/>
    for side, mark in round.tree.marks key side {
      placement = on_bark(F64(side), F64(mark.spot.level), @facing) else continue
      <g role="img" aria-label="The {mark.landmark.name}" transform={placement}>
        <LandmarkArt landmark={mark.landmark}/>
      </g>
    }
    // She goes under the holes, so that she can never hide one.
    <g transform="{@pose.placement()} translate(10 34)">
      <Marmoset stretch={@pose.stretch()} is_drinking={@sip is not none}/>
    </g>
    for hole, site in round.tree.sites key hole {
      placement = on_bark(F64(site.spot.side), F64(site.spot.level), @facing) else continue
      <SapHole
        place={round.tree.place_of(hole)}
        placement={placement}
        number={@numbered.find(hole).map(i => i + 1)}
        is_in_reach={round.allows(:to_hole(hole))}
        on.choose={on.choose(hole)}
      />
    }
    if @sip is some(sip) {
      <g transform="translate(0 {height_of(F64(round.spot.level))})">
        <Gauge key={sip.hop} sip={sip}/>
      </g>
    }
  </svg>
}

// This is told nothing about sap, so no hole can look different from another.
view SapHole(place: Str, placement: Str, number: Int?, is_in_reach: Bool, on.choose) {
  <g
    class="hole"
    transform={placement}
    role="button"
    tabindex="0"
    aria-label="Hole {place}"
    aria-disabled={not is_in_reach}
    on.click={on.choose()}
    on.keydown.enter={on.choose()}
    on.keydown.space.prevent={on.choose()}
  >
    <ellipse class="target" rx="58" ry="54"/>
    <circle class="halo" r="36"/>
    <ellipse cy="2" rx="27" ry="28" fill="#3d2614"/>
    <circle r="24" fill="#e0b880"/>
    <circle r="21" fill="none" stroke="#b98a50" stroke-width="6" stroke-dasharray="2 4.6"/>
    <circle r="16.5" fill="#6a3c16"/>
    <ellipse cy="-2" rx="15" ry="14" fill="#1d0f06"/>
    if is_in_reach and number is some(digit) {
      <g class="key">
        <rect x="-12" y="-54" width="24" height="24" rx="5"/><text y="-36">{digit}</text>
      </g>
    }
  </g>
}
