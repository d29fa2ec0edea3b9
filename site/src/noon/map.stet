// The trunk, unrolled. It's drawn in two halves, which a phone shows one above the other.
import ../rules/review { letter_of }
import ../rules/tree { Tree }
import ../rules/trunk { Spot, side_count, top_level }
import ../scene/landmarks { LandmarkArt }

pub const side_width = 100
pub const height = 580

const sides_in_half = side_count / 2

pub fn x_of(side: Int) -> Int { side * side_width + side_width / 2 }
pub fn y_of(level: Int) -> Int { 56 + (top_level - level) * 55 }
pub fn placed_at(spot: Spot) -> Text { "translate({x_of(spot.side)} {y_of(spot.level)})" }

// `mark` draws what there is to say about a hole, round the origin. `children` go under the holes.
pub view TrunkMap(tree: Tree, label: Str, mark: view(Int), children: view() = view() {}) {
  <div class="map" role="img" aria-label={label}>
    <div class="title">"The trunk, unrolled"</div>
    for half in 0..2 {
      <svg viewBox="{half * sides_in_half * side_width} 0 {sides_in_half * side_width} {height}">
        for side, it in tree.marks if side / sides_in_half == half key side {
          <rect
            class.stripe={side % 2 == 1}
            x={side * side_width}
            width={side_width}
            height={height}
          />
          <g transform="{placed_at(it.spot)} scale(0.55)">
            <circle r="56" fill="#7c5a3e"/>
            <LandmarkArt landmark={it.landmark}/>
          </g>
        }
        children()
        for hole, site in tree.sites if site.spot.side / sides_in_half == half key hole {
          <g class="site" data-hole={hole} transform={placed_at(site.spot)}>
            mark(hole)
            <circle class="mouth" r="17"/>
            <text class="letter" y="7">{letter_of(hole)}</text>
            <text class="rate" y="54">"+{site.flow.rate} a hop"</text>
          </g>
        }
      </svg>
    }
  </div>
}

// A few words under a hole.
pub view Caption(text: Str, is_bad: Bool = false) {
  <text class="caption" class.bad={is_bad} y="72">{text}</text>
}

// A map, and the notes that go beside it.
pub view Spread(map: view(), children: view()) {
  <div class="spread">
    map()
    <div class="notes">children()</div>
  </div>
}

// One line of the notes.
pub view Finding(letter: Str, children: view()) {
  <li class="finding"><b>{letter}</b><span>children()</span></li>
}
