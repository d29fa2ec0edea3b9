// One sap hole: how it fills, and what the marmoset learns by drinking from it.

// What the bark hides. The rate is in whole drops for each hop.
pub data Flow { rate: Int, capacity: Int, at_dawn: Int }
  where rate >= 1 and capacity >= 1 and 0 <= at_dawn <= capacity

// All that the player is shown by one drink. The gap is the number of hops since the drink before
// it at the same hole, and a first drink has none.
pub data Sip { hop: Int, gap: Int?, drops: Int, capacity: Int }

// Whether a hole with this rate could have given this sip. A first sip fits any rate, since the
// player doesn't know what the hole held at dawn.
pub spec fn fits(sip: Sip, rate: Int) -> Bool {
  gap = sip.gap else return true
  gap >= 1 and sip.drops == min(sip.capacity, rate * gap)
}

pub type Hole {
  pub readonly flow: Flow,
  pub readonly drops: Int,
  pub readonly spilled: Int = 0,
  pub readonly sips: List<Sip> = [],
  pub readonly hops: Int = 0,
  pub readonly hops_untouched: Int = 0,
}
  claim 0 <= @drops <= @flow.capacity
  claim @spilled >= 0 and 0 <= @hops_untouched <= @hops
  // What it holds depends only on how long ago it was emptied, or until then on the time of day.
  claim if @sips.is_empty() {
    @drops == min(@flow.capacity, @flow.at_dawn + @flow.rate * @hops)
  }
  claim @sips.is_empty() or @drops == min(@flow.capacity, @flow.rate * @hops_untouched)
  claim if @sips.last() is some(latest) { latest.hop + @hops_untouched == @hops }
  // Sips are in the order that they were taken.
  claim every later, sip in @sips {
    1 <= sip.hop <= @hops - @hops_untouched
      and every earlier in 0..later { @sips[earlier].hop < sip.hop }
  }
  // Every sip but the first has a gap, and that's the number of hops since the sip before it.
  claim if @sips.first() is some(first) { first.gap is none }
  claim every i in 1..@sips.size {
    @sips[i].gap is some(gap) and gap == @sips[i].hop - @sips[i - 1].hop
  }
  // The player is never shown anything that's untrue of the hole.
  claim every sip in @sips { fits(sip, @flow.rate) and sip.capacity == @flow.capacity }
  claim if @sips.first() is some(first) {
    first.drops == min(@flow.capacity, @flow.at_dawn + @flow.rate * first.hop)
  }
  // Every drop that the tree made was drunk, was spilled or is still there.
  claim @flow.at_dawn + @flow.rate * @hops == @sips.sum(sip => sip.drops) + @spilled + @drops

pub fn Hole.new(flow: Flow) -> Hole { Hole { flow, drops: flow.at_dawn } }

pub fn Hole.drunk(self) -> Int {
  claim result >= 0

  @sips.sum(sip => sip.drops)
}

// What she would drink here at the next hop, since sap seeps while she's in the air.
pub fn Hole.next_drink(self) -> Int { @drops + min(@flow.rate, @flow.capacity - @drops) }

// Lets one hop's worth of sap seep in. What doesn't fit runs down the bark.
pub fn Hole.seep(edit self) {
  claim @drops == min(@flow.capacity, old @drops + @flow.rate)
  claim @flow == old @flow and @sips == old @sips
  claim @hops == old @hops + 1 and @hops_untouched == old @hops_untouched + 1

  kept = min(@flow.rate, @flow.capacity - @drops)
  @drops += kept
  @spilled += @flow.rate - kept
  @hops += 1
  @hops_untouched += 1
}

pub fn Hole.drink(edit self) {
  require @hops_untouched >= 1
  claim @drops == 0 and @drunk() == old @drunk() + old @drops
  claim @flow == old @flow and @hops == old @hops
  claim @sips.size == old @sips.size + 1 and @sips[..@sips.size - 1] == old @sips

  gap = if @sips.is_empty() { none } else { some(@hops_untouched) }
  @sips.push(Sip { hop: @hops, gap, drops: @drops, capacity: @flow.capacity })
  @drops = 0
  @hops_untouched = 0
}
