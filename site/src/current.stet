// The morning that this tab is playing, and how it's saved and taken up again.
import page
import storage
import ./kept_page { KeptPages }
import ./rules/morning { Morning, resumed }
import ./rules/round { replay }
import ./rules/tree { grow }
import ./rules/tree_name { TreeName }
import ./seeds { todays_seed }

// Each tab keeps its own morning for a reload, and the latest of them all is kept for a new tab.
var first_morning = new_morning(TreeName { species: :inga, seed: todays_seed() })
live own = storage.slot("tab-morning", @first_morning, area: :session, shows_notice: false)
live latest = storage.slot("morning", @first_morning, shows_notice: false)
pub live has_failed_to_save = @own.has_failed or @latest.has_failed

pub var morning = resumed(@own.found else @latest.value, @latest.value)

pub live name = @morning.tree
pub live tree = grow(@name.species, @name.seed)
pub live round = replay(@tree, @morning.hops)

// Another tab may replace the latest morning before this one has made a hop.
task keep_resumed_morning {
  if @morning.has_ever_hopped() { @own.set(@morning) }
}

pub fn new_morning(take chosen: TreeName) -> Morning { Morning { tree: chosen, id: page.uuid() } }

pub fn change_to(take changed: Morning) {
  @morning = changed
  @own.set(@morning)
  @latest.set(@morning)
  KeptPages.discard_all()
}

// Whether a map of this tree would show her the sap that she's trying to remember.
pub fn is_given_away_by(mapped: TreeName) -> Bool {
  @round.is_between_dawn_and_noon() and mapped == @name
}
