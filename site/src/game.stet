// The morning that's being played.
import ./rules/round { Hop, replay }
import ./rules/tree { grow }

var hops: List<Hop> = []

pub live tree = grow(:inga, 1)
pub live round = replay(@tree, @hops)

pub fn make(hop: Hop) {
  if @round.allows(hop) { @hops.push(hop) }
}
