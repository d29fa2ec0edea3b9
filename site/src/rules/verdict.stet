// Judges each drink, by what the player had been shown before it and what else was in reach.
import ./hole { Hole, Sip, fits }

// A return that finds a hole less than half full is wasted. It's `premature` if the player knew the
// hole's rate by then and another hole in reach held more, and `excused` otherwise.
pub type Verdict = first_taste | worthwhile | excused | premature

pub fn is_low(drops: Int, capacity: Int) -> Bool { drops < capacity - drops }

// A return gives the rate away unless it finds the hole full, since it may have been full for ages.
pub fn rate_shown(sip: Sip) -> Int? {
  gap = try sip.gap
  if gap < 1 or sip.drops >= sip.capacity { return none }
  sip.drops / gap
}

// The first of these sips that gave the rate away.
pub fn lesson(sips: [Sip]) -> Sip? { sips.first_where(sip => rate_shown(sip) is not none) }

pub fn judge(hole: Hole, index: Int, missed_better: Bool) -> Verdict {
  require 0 <= index < hole.sips.size
  spec seen = hole.sips[..index]
  spec judged = hole.sips[index]
  spec is_wasted = index > 0 and judged.drops * 2 < hole.flow.capacity
  claim (result == :first_taste) == (index == 0)
  claim (result is :premature | :excused) == is_wasted
  claim (result == :premature) == (is_wasted and lesson(seen) is not none and missed_better)

  // Nobody is blamed while any rate but the true one would explain what they had seen.
  claim if result == :premature {
    every rate: Int {
      rate == hole.flow.rate or any sip in seen { not fits(sip, rate) }
    }
  }

  // Nobody who missed a better drink is let off, unless a faster hole would have shown them just
  // the same.
  claim if result == :excused and missed_better {
    every sip in seen { fits(sip, hole.flow.rate + 1) }
  }

  drink = hole.sips[index]
  if drink.gap is none { return :first_taste }
  if not is_low(drink.drops, drink.capacity) { return :worthwhile }
  if lesson(hole.sips[..index]) is none or not missed_better { :excused } else { :premature }
}

// Whenever the page tells the player a rate, it's the true one.
pub proof fn shown_rates_are_true(hole: Hole) {
  claim every sip in hole.sips {
    if rate_shown(sip) is some(rate) { rate == hole.flow.rate }
  }

  // It's told at just those drinks that the review takes to have taught it.
  claim every i, sip in hole.sips {
    (rate_shown(sip) is not none) == (i > 0 and sip.drops < hole.flow.capacity)
  }
}
