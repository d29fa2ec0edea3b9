// Where the marmoset and the camera are, partway through a hop.
import math { pi }
import ../rules/trunk { Spot, turn_between }
import ./projection { across, bearing, height_of }

// Progress runs from 0 to 1.
pub data Leap { from: Spot, to: Spot, progress: F64 }

pub fn resting_at(spot: Spot) -> Leap { Leap { from: spot, to: spot, progress: 0.0 } }

fn Leap.side_at(self, share: F64) -> F64 {
  F64(@from.side) + F64(turn_between(@from.side, @to.side)) * share
}

// The camera starts slowly, so she gets ahead of it and is seen to cross the trunk.
pub fn Leap.facing(self) -> F64 { @side_at(@progress * @progress * (3.0 - 2.0 * @progress)) }

pub fn Leap.stretch(self) -> F64 { (@progress * pi).sin() }

pub fn Leap.placement(self) -> Text {
  share = 1.0 - (1.0 - @progress).powi(2)
  x = across(bearing(@side_at(share), @facing()))
  y = height_of(F64(@from.level) + F64(@to.level - @from.level) * share) - 46.0 * @stretch()
  lean = F64(turn_between(@from.side, @to.side)) * 14.0 * @stretch()
  "translate({x.to_fixed(1)} {y.to_fixed(1)}) rotate({lean.to_fixed(1)} -60 50)"
}
