// The shape of the trunk, and what can be seen from where.

pub const side_count = 10
pub const top_level = 8

// How many sides she can see to her left, and to her right. With her own, that's five of the ten.
pub const reach = 2

// Sides count to the right round the trunk, and levels count up it.
pub type Side = Int where 0 <= it < side_count
pub type Level = Int where 0 <= it <= top_level
pub data Spot { side: Side, level: Level }

// How many sides `to` is to the right of `from`, by the shorter way. To the left is negative.
pub fn turn_between(from: Side, to: Side) -> Int {
  rightward = if to >= from { to - from } else { to - from + side_count }
  if rightward > side_count / 2 { rightward - side_count } else { rightward }
}

pub fn is_in_sight(from: Side, side: Side) -> Bool {
  // She sees two sides each way, and side 9 is next to side 0.
  claim result == ((side - from).abs() <= 2 or (side - from).abs() >= 8)

  -reach <= turn_between(from, side) <= reach
}

// Each side has one of these, so that places can be told apart although holes can't.
pub type Landmark =
  | orchid
  | fungus
  | fern
  | butterfly
  | bromeliad
  | frog
  | snail
  | berries
  | beetle
  | cobweb
