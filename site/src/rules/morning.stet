// What's kept of a morning between visits to the page, and which one a tab takes up.
import json { Json }
import ./round { Hop, Round, replay }
import ./tree { Tree }
import ./tree_name { TreeName }

// Everything else about a morning follows from these, so a saved one can't break the rules.
// Its last hop gives it an `entry_id`, which is its key in the diary.
// Once a hop has been taken back, `taken_back_at` is the number of hops that were left standing.
// It's given an `id` as it's started, so tabs with the same one share a morning. Mornings that were
// saved before there were ids have none, and only their hops tell them apart.
pub data Morning {
  tree: TreeName,
  hops: List<Hop> = [],
  entry_id: Text? = none,
  taken_back_at: Int? = none,
  id: Text? = none,
}

pub Morning is Json

// These methods are given the round that the morning's hops come to. They go by its hops, since a
// damaged morning has more than could be played.
pub fn Morning.with_hop(self, round: Round, hop: Hop) -> Morning {
  claim result.tree == @tree and result.hops == round.hops + [hop]
  claim result.taken_back_at == @taken_back_at and result.id == @id

  Morning { ..self, hops: round.hops + [hop] }
}

pub fn Morning.can_take_back(self, round: Round) -> Bool {
  @taken_back_at is none and round.is_between_dawn_and_noon()
}

pub fn Morning.with_hop_taken_back(self, round: Round) -> Morning? {
  claim (result is not none) == (@taken_back_at is none and 0 < round.hops.size < round.tree.hops)
  claim (result is not none) == @can_take_back(round)
  claim if result is some(earlier) {
    earlier.tree == @tree
      and earlier.id == @id
      and earlier.hops == round.hops[..round.hops.size - 1]
      and earlier.taken_back_at == earlier.hops.size
  }

  if not @can_take_back(round) { return none }
  standing = round.hops.size - 1
  Morning { ..self, hops: round.hops[..standing], taken_back_at: standing }
}

// Once a hop has landed before noon, it can be taken back if none has been yet. That leaves her,
// the clock, her total and every hole as they were before it.
pub proof fn taking_back_restores(
  tree: Tree,
  morning: Morning,
  before: Round,
  after: Round,
  hop: Hop,
) {
  require before == replay(tree, morning.hops) and before.hops == morning.hops
  require after.tree == tree and after.hops == before.hops + [hop] and not after.is_noon()
  require morning.taken_back_at is none
  claim morning.with_hop(before, hop).with_hop_taken_back(after) is some(earlier)
    and replay(tree, earlier.hops) == before
}

// A hop counts here even if it was then taken back.
pub fn Morning.has_ever_hopped(self) -> Bool { not @hops.is_empty() or @taken_back_at is not none }

spec fn is_untouched(morning: Morning) -> Bool {
  morning.hops.size == 0 and morning.taken_back_at is none
}

// Whether `later` is the same morning as `earlier`, and still has all of its hops.
spec fn continues(later: Morning, earlier: Morning) -> Bool {
  later.id == earlier.id
    and later.tree == earlier.tree
    and every i, hop in earlier.hops { later.hops.get(i) == hop }
}

// The morning that a tab takes up as it loads, given its own and the one that any tab played last.
pub fn resumed(own: Morning, latest: Morning) -> Morning {
  // Whatever other tabs have done, this one loses no hop, and gets no second one to take back.
  claim result == latest or result == own
  claim every i, hop in own.hops { result.tree == own.tree and result.hops.get(i) == hop }
  claim if own.taken_back_at is not none {
    result.tree == own.tree and result.taken_back_at == own.taken_back_at
  }

  // There are four cases. A tab that hasn't played takes up anything but its own tree at dawn.
  claim if is_untouched(own) {
    result == if is_untouched(latest) and latest.tree == own.tree { own } else { latest }
  }

  // A tab that has played is left as it was by another morning, or by one that went another way.
  claim if not is_untouched(own) and not continues(latest, own) { result == own }

  // It catches up with later hops, unless it has taken one back and the latest hasn't there.
  claim if continues(latest, own) and latest.hops.size > own.hops.size {
    stays_spent = own.taken_back_at is none or own.taken_back_at == latest.taken_back_at
    result == if stays_spent { latest } else { own }
  }

  // With the very same hops, it only catches up with a take-back, and only before noon.
  claim if not is_untouched(own) and continues(latest, own) and latest.hops.size == own.hops.size {
    was_spent_there = own.taken_back_at is none and latest.taken_back_at is not none
    result == if was_spent_there and own.entry_id is none { latest } else { own }
  }

  if not own.has_ever_hopped() {
    // Two tabs that each started this tree stay separate, even if one is reloaded before any hop.
    return if latest.tree == own.tree and not latest.has_ever_hopped() { own } else { latest }
  }

  // The latest has to be this tab's morning, with all of its hops.
  if latest.id != own.id or latest.tree != own.tree or not latest.hops.starts_with(own.hops) {
    return own
  }

  // It has to have this tab's take-back too, or a reload would give the player a second one.
  if own.taken_back_at is not none and latest.taken_back_at != own.taken_back_at { return own }

  if latest.hops.size > own.hops.size { return latest }

  // The hops are the same, but another tab may have made one more and taken it back. A finished
  // morning has no use for that news, and would swap its diary entry for the other tab's.
  if latest.taken_back_at != own.taken_back_at and own.entry_id is none { latest } else { own }
}
