// Where a point on the trunk appears in the picture. The trunk's middle is at x = 0.
import math { pi }
import ../rules/trunk { side_count }

pub const trunk_radius = 258.0

pub fn height_of(level: F64) -> F64 { 600.0 - level * 67.0 }

// How far round a side is from the one that faces the player. The trunk's edges are at -1 and 1.
pub fn bearing(side: F64, facing: F64) -> F64 {
  half = F64(side_count) / 2.0
  ((side - facing + half).floor_mod(half * 2.0) - half) / (half / 2.0)
}

// A true cylinder would squeeze the outer holes too thin to press, so this one is partly flattened.
pub fn across(turned: F64) -> F64 {
  trunk_radius * (0.4 * (turned * pi / 2.0).sin() + 0.6 * turned)
}

// The transform for something that lies on the bark, or none while the trunk hides it.
pub fn on_bark(side: F64, level: F64, facing: F64) -> Text? {
  turned = bearing(side, facing)
  if turned.abs() >= 1.0 { return none }
  squeeze = (1.0 - turned * turned).pow(0.4)
  "translate({across(turned).to_fixed(1)} {height_of(level).to_fixed(1)}) scale({squeeze.to_fixed(2)} 1)"
}
