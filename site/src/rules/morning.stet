// What's kept between visits to the page, and how a link names a tree.
import json { Json }
import time
import ./round { Hop }
import ./tree { Seed, Species, last_seed }

pub data TreeName { species: Species, seed: Seed }
pub TreeName is Json

// Everything else about a morning follows from these, so a saved one can't break the rules.
pub data Morning { tree: TreeName, hops: List<Hop> = [] }
pub Morning is Json

pub fn TreeName.title(self) -> Text { "{@species.title} {@seed}" }
pub fn TreeName.code(self) -> Text { "{@species.name}-{@seed}" }

pub fn read_code(code: Str) -> TreeName? {
  (name, some(number)) = code.cut('-') else return none
  TreeName { species: try Species.from_name(name), seed: try Seed.of(try number.to_int()) }
}

// Everyone who plays on the same date gets the same tree.
pub fn seed_of_day(day: time.Date) -> Seed {
  ((Int(day.year) - 2027) * 372 + (Int(day.month) - 1) * 31 + Int(day.day) - 1).floor_mod(last_seed)
    + 1
}
