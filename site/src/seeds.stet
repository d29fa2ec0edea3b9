// Picks a tree's number, when the player hasn't.
import locale
import time
import ./rules/tree { Seed, last_seed }

pub fn random_seed() -> Seed { 1 + Random.below(last_seed) }

pub fn todays_seed() -> Seed {
  today = locale.local_date(Clock.now()) else return 1
  seed_of_day(today)
}

// Everyone who plays on the same date gets the same tree.
fn seed_of_day(day: time.Date) -> Seed {
  ((Int(day.year) - 2027) * 372 + (Int(day.month) - 1) * 31 + Int(day.day) - 1).floor_mod(last_seed)
    + 1
}
