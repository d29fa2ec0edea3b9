// How the page, a link and a saved morning each name a tree.
import json { Json }
import ./tree { Seed, Species }

pub data TreeName { species: Species, seed: Seed }
pub TreeName is Json

// A title is for the player, as in "Inga 1", and a code is for a link, as in "inga-1".
pub fn TreeName.title(self) -> Text { "{@species.title} {@seed}" }
pub fn TreeName.code(self) -> Text { "{@species.name}-{@seed}" }

pub fn read_code(code: Str) -> TreeName? {
  (name, some(number)) = code.cut('-') else return none
  TreeName { species: try Species.from_name(name), seed: try Seed.of(try number.to_int()) }
}
