// What's kept of a morning between visits to the page, and which one a tab takes up.
import json { Json }
import ./round { Hop, Round, replay }
import ./tree { Tree, grow }
import ./tree_name { TreeName }

// Everything else about a morning follows from these, so a saved one can't break the rules.
// Its last hop gives it an `entry_id`, which is its key in the diary.
// Once a hop has been taken back, `taken_back_at` is the number of hops that were left standing.
// It's given an `id` as it's started, so tabs with the same one share a morning. Mornings that were
// saved before there were ids have none, and only their hops tell them apart.
pub data Morning {
  tree: TreeName,
  hops: List<Hop> = [],
  entry_id: Text? = none,
  taken_back_at: Int? = none,
  id: Text? = none,
}

pub Morning is Json

// These methods are given the round that the morning's hops come to. They go by its hops, since a
// damaged morning has more than could be played.
pub fn Morning.with_hop(self, round: Round, hop: Hop) -> Morning {
  claim result.tree == @tree and result.hops == round.hops + [hop]
  claim result.taken_back_at == @taken_back_at and result.id == @id

  Morning { ..self, hops: round.hops + [hop] }
}

pub fn Morning.can_take_back(self, round: Round) -> Bool {
  @taken_back_at is none and not round.hops.is_empty() and not round.is_noon()
}

pub fn Morning.with_hop_taken_back(self, round: Round) -> Morning? {
  claim (result is not none) == (@taken_back_at is none and 0 < round.hops.size < round.tree.hops)
  claim (result is not none) == @can_take_back(round)
  claim if result is some(earlier) {
    earlier.tree == @tree
      and earlier.id == @id
      and earlier.hops == round.hops[..round.hops.size - 1]
      and earlier.taken_back_at == earlier.hops.size
  }

  if not @can_take_back(round) { return none }
  standing = round.hops.size - 1
  Morning { ..self, hops: round.hops[..standing], taken_back_at: standing }
}

// Once a hop has landed before noon, it can be taken back if none has been yet. That leaves her,
// the clock, her total and every hole as they were before it.
pub proof fn taking_back_restores(
  tree: Tree,
  morning: Morning,
  before: Round,
  after: Round,
  hop: Hop,
) {
  require before == replay(tree, morning.hops) and before.hops == morning.hops
  require after.tree == tree and after.hops == before.hops + [hop] and not after.is_noon()
  require morning.taken_back_at is none
  claim morning.with_hop(before, hop).with_hop_taken_back(after) is some(earlier)
    and replay(tree, earlier.hops) == before
}

// Whether any hop has been made, even one that was then taken back.
pub fn Morning.has_begun(self) -> Bool { not @hops.is_empty() or @taken_back_at is not none }

// The morning that a tab takes up as it loads, given its own and the one that any tab played last.
pub fn resumed(own: Morning, latest: Morning) -> Morning {
  // Whatever other tabs have done, none of this tab's hops is lost.
  claim every i, hop in own.hops { result.tree == own.tree and result.hops.get(i) == hop }
  claim result == latest or result == own

  // Nor does it get another hop to take back.
  claim if own.taken_back_at is not none {
    result.tree == own.tree and result.taken_back_at == own.taken_back_at
  }

  // A tab that hasn't played takes up the latest morning, unless that's only its own tree at dawn.
  claim if own.hops.size == 0 and own.taken_back_at is none {
    is_alike = latest.tree == own.tree and latest.hops.size == 0 and latest.taken_back_at is none
    result == if is_alike { own } else { latest }
  }

  // A tab that has played is left just as it was by a morning that was started separately.
  claim if latest.id != own.id and (own.hops.size > 0 or own.taken_back_at is not none) {
    result == own
  }

  // One that shares the morning catches up with its later hops.
  claim if latest.id == own.id and latest.tree == own.tree and latest.hops.size > own.hops.size {
    keeps_hops = every i, hop in own.hops { latest.hops[i] == hop }
    stays_spent = own.taken_back_at is none or own.taken_back_at == latest.taken_back_at
    if keeps_hops and stays_spent { result == latest }
  }

  // A finished morning keeps its own entry, even if another tab has made the very same hops. An
  // unfinished one gives way to the same hops just if they've had one taken back, and it hasn't.
  claim if own.hops.size > 0 and own.hops.size >= latest.hops.size {
    is_shared = latest.id == own.id and latest.tree == own.tree
    is_twin = own.entry_id is none and is_shared and latest.hops == own.hops
    is_behind = is_twin and own.taken_back_at is none and latest.taken_back_at is not none
    result == if is_behind { latest } else { own }
  }

  if not own.has_begun() {
    // Two tabs that each started this tree stay separate, even if one is reloaded before any hop.
    return if latest.tree == own.tree and not latest.has_begun() { own } else { latest }
  }

  if latest.id != own.id { return own }
  is_longer = latest.hops.size > own.hops.size
  is_further = match (own.taken_back_at, latest.taken_back_at) {
    (none, some(_)) => is_longer or own.entry_id is none
    (mine, theirs) => is_longer and mine == theirs
  }

  has_gone_on = is_further and latest.tree == own.tree and latest.hops.starts_with(own.hops)
  if has_gone_on { latest } else { own }
}

// What can happen to a tab's morning. A reload may find any morning at all to be the latest.
pub type Step = hop(Hop) | take_back | reload(latest: Morning)

// However often a tab is reloaded, it takes back one hop at most until another morning is started.
pub fn hops_taken_back(first: Morning, steps: [Step]) -> Int {
  claim result <= if first.taken_back_at is none { 1 } else { 0 }

  var morning = copy first
  var count = 0
  for step in steps {
    invariant if morning.taken_back_at is none { count == 0 and first.taken_back_at is none }

    round = replay(grow(morning.tree.species, morning.tree.seed), morning.hops)
    match step {
      :hop(hop) => morning = morning.with_hop(round, hop)
      :reload(latest) => morning = resumed(morning, latest)
      :take_back => {
        morning = morning.with_hop_taken_back(round) else continue
        count += 1
      }
    }
  }

  count
}
