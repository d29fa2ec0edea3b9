// The forest behind the trunk. It slides by as she circles, and brightens toward noon.
import random { Rng }
import ../rules/trunk { side_count }

const width = 1600

// A layer slides by `period` in one lap of the trunk, and then repeats. The camera goes round the
// trunk, so the further away a layer is, the further it slides.
table Depth | period: Int | color: Literal | floor: Int | girth: Int | leaf: F64 {
  far       | 3200        | "#3d806a"      | 700        | 12         | 0.55
  middle    | 2400        | "#24624c"      | 780        | 24         | 0.9
  near      | 1800        | "#123a2c"      | 860        | 0          | 1.5
}

// `daylight` runs from 0 at dawn to 1 at noon.
pub view Forest(daylight: F64, facing: F64) {
  live lap = (facing / F64(side_count)).floor_mod(1.0)

  <svg viewBox="0 0 {width} 900" preserveAspectRatio="xMidYMid slice" aria-hidden="true">
    <Sky daylight={daylight}/>
    for depth in Depth.all {
      <g
        class="layer-{depth.name}"
        fill={depth.color}
        transform="translate({@lap * F64(depth.period)} 0)"
      >
        <Layer depth={depth}/>
      </g>
    }
  </svg>
}

view Sky(daylight: F64) {
  <defs>
    <linearGradient id="dawn" x2="0" y2="1">
      <stop offset="0" stop-color="#7f8fb5"/>
      <stop offset="0.4" stop-color="#f2b195"/>
      <stop offset="0.75" stop-color="#ffd98f"/>
    </linearGradient>
    <linearGradient id="noon" x2="0" y2="1">
      <stop offset="0" stop-color="#8fd3e8"/>
      <stop offset="0.7" stop-color="#ecf6c6"/>
    </linearGradient>
    <radialGradient id="sunshine">
      <stop offset="0.17" stop-color="#fffbe6"/>
      <stop offset="0.19" stop-color="#fff1bd" stop-opacity="0.7"/>
      <stop offset="1" stop-color="#fff1bd" stop-opacity="0"/>
    </radialGradient>
  </defs>
  <rect width={width} height="900" fill="url(#dawn)"/>
  <rect class="day" width={width} height="900" fill="url(#noon)" style.opacity={daylight}/>
  <circle
    class="day"
    cx="1260"
    cy="560"
    r="260"
    fill="url(#sunshine)"
    style.translate="{-80.0 * daylight}px {-340.0 * daylight}px"
  />
}

view Layer(depth: Depth) {
  live outlines = silhouettes(depth)

  for lap in -2..=1 {
    <g transform="translate({lap * depth.period} 0)">
      for i, outline in @outlines key i { <path d={outline}/> }
    </g>
  }
}

// The wood and the leaves are separate paths, or they would cut holes where they overlap.
fn silhouettes(depth: Depth) -> List<Text> {
  var rng = random.new(Int(depth) + 3), leaves = ""
  var wood = "M-1 {depth.floor}H{depth.period}V900H-1z"
  for start in 0..depth.period by 100 {
    x = start + rng.below(80)
    (root, crown) = (depth.floor + rng.below(20), -rng.below(40))
    leaves.add(spray(x, root, -90.0, depth.leaf, edit rng))
    leaves.add(spray(x, crown, 90.0, 1.4 - depth.leaf * 0.45, edit rng))
    if depth.girth > 0 and rng.below(depth.girth) < 8 { wood.add(tree(x, depth.girth, edit rng)) }
  }

  [wood, leaves]
}

// A leaning trunk, with a liana slung from its crown.
fn tree(x: Int, least_girth: Int, edit rng: Rng) -> Text {
  (girth, lean) = (least_girth + rng.below(least_girth), rng.between(-50, 50))
  (span, sag) = (rng.between(140, 320), rng.between(400, 900))
  "M{x - girth} 900Q{x + lean} 600 {x + lean} 0h{girth}Q{x + lean + girth} 600 {x + girth} 900z"
    + "M{x + lean} 0q{span / 2} {sag} {span} 0h3q{-span / 2} {sag + 10} {-span - 6} 0z"
}

// A fan of long leaves, which points this many degrees clockwise from the right.
fn spray(x: Int, y: Int, heading: F64, size: F64, edit rng: Rng) -> Text {
  var outline = ""
  for leaf in -3..=3 {
    angle = heading + F64(leaf) * 23.0 + rng.normal() * 6.0
    length = size * (100.0 + rng.float() * 80.0)
    outline.add("M{x} {y}Q{step(x, y, angle - 17.0, length * 0.65)} {step(x, y, angle, length)}")
    outline.add("Q{step(x, y, angle + 17.0, length * 0.65)} {x} {y}")
  }

  outline
}

fn step(x: Int, y: Int, degrees: F64, length: F64) -> Text {
  angle = degrees.to_radians()
  "{(F64(x) + length * angle.cos()).round()} {(F64(y) + length * angle.sin()).round()}"
}
