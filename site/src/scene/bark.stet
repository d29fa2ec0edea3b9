// The trunk itself. Its furrows and lichen go round with it, which is what makes it look solid.
import random { Rng }
import ../rules/trunk { side_count }
import ./projection { on_bark, trunk_radius }

type Grain = ridge | furrow | lichen | moss
data Patch { grain: Grain, side: F64, level: F64, outline: Text }

table patch_count(grain: Grain) -> Int {
  :ridge  => 36
  :furrow => 54
  :lichen => 22
  :moss   => 16
}

fn patches(seed: Int) -> List<Patch> {
  var rng = random.new(seed), all = List<Patch>()
  for grain in Grain.all {
    count = patch_count(grain)
    for i in 0..count {
      side = (F64(i) + rng.float()) * F64(side_count) / F64(count)
      (level, outline) = if grain is :ridge | :furrow {
        (14.0, streaks(edit rng))
      } else {
        (rng.float() * 13.0 - 2.5, speckles(edit rng))
      }

      all.push(Patch { grain, side, level, outline })
    }
  }

  all
}

// A broken line of slivers, which runs all the way down the trunk.
fn streaks(edit rng: Rng) -> Text {
  var outline = "", y = rng.between(-200, 0)
  while y < 1500 {
    length = rng.between(90, 280)
    (bend, width) = (rng.between(-14, 6), rng.between(5, 14))
    outline.add("M{rng.between(-9, 9)} {y}q{bend} {length / 2} 0 {length}")
    outline.add("q{bend + width} {-length / 2} 0 {-length}z")
    y += length + rng.between(-20, 110)
  }

  outline
}

fn speckles(edit rng: Rng) -> Text {
  var outline = ""
  for _ in 0..26 {
    (x, y) = ((rng.normal() * 15.0).round(), (rng.normal() * 26.0).round())
    width = rng.between(4, 17)
    outline.add("M{x} {y}a1 1 0 0 0 {width} 0a1 1 0 0 0 {-width} 0z")
  }

  outline
}

// The trunk runs well past the picture's frame, so that it fills a window of any shape.
pub view Bark(seed: Int, facing: F64) {
  live grown = patches(seed)

  <defs>
    <rect id="trunk" x={-trunk_radius} y="-600" width={trunk_radius * 2.0} height="2000"/>
    <clipPath id="on-trunk"><use href="#trunk"/></clipPath>
    <linearGradient id="roundness">
      <stop offset="0" stop-color="#2a1608" stop-opacity="0.6"/>
      <stop offset="0.1" stop-color="#6b4520" stop-opacity="0.12"/>
      <stop offset="0.33" stop-color="#ffe2a8" stop-opacity="0.24"/>
      <stop offset="0.64" stop-color="#4a2c12" stop-opacity="0.08"/>
      <stop offset="0.9" stop-color="#1d1208" stop-opacity="0.38"/>
      <stop offset="1" stop-color="#0d0904" stop-opacity="0.7"/>
    </linearGradient>
  </defs>
  <use href="#trunk" fill="#7c5a3e"/>
  <g clip-path="url(#on-trunk)">
    for i, patch in @grown key i {
      placement = on_bark(patch.side, patch.level, facing) else continue
      <path class="bark-{patch.grain.name}" d={patch.outline} transform={placement}/>
    }
  </g>
  <use href="#trunk" fill="url(#roundness)"/>
}
