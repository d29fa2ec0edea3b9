// What the morning came to, hole by hole. Everything on the noon map is read from this.
import ./choice { are_misses, had_better }
import ./hole { Flow, Hole, Sip, fits }
import ./memory { Recall, Span, had_test, is_span_of, span }
import ./round { Round, arrivals, arrivals_grow }
import ./verdict { Verdict, judge, lesson }

// `missed_better` says whether another hole in reach held more than this drink.
pub data Visit { sip: Sip, missed_better: Bool, verdict: Verdict }

pub type Excuse = rate_unknown | nothing_better

pub type Report {
  pub readonly key letter: Text,
  pub readonly place: Text,
  pub readonly flow: Flow,
  pub readonly visits: List<Visit>,
  pub readonly drunk: Int,
  pub readonly spilled: Int,
  pub readonly learned_at: Int?,
  pub readonly memory: Span,
}
  // Each drink is what the hole had gathered since dawn, or since the drink before it.
  claim if @visits.first() is some(first) {
    first.sip.drops == min(@flow.capacity, @flow.at_dawn + @flow.rate * first.sip.hop)
  }
  claim every i in 1..@visits.size {
    sip = @visits[i].sip
    sip.gap is some(gap)
      and gap == sip.hop - @visits[i - 1].sip.hop
      and sip.drops == min(@flow.capacity, @flow.rate * gap)
  }
  claim @drunk == @visits.sum(visit => visit.sip.drops) and @drunk >= 0 and @spilled >= 0
  // The rate was learned at the first return that found the hole short of full.
  claim every i in 1..@visits.size {
    if @visits[i].sip.drops < @flow.capacity {
      @learned_at is some(hop) and hop <= @visits[i].sip.hop
    }
  }
  claim if @learned_at is some(hop) {
    any i in 1..@visits.size {
      @visits[i].sip.hop == hop and @visits[i].sip.drops < @flow.capacity
    }
  }
  // A return under half full is wasted, and it's premature if the rate was learned before it
  // and another hole in reach held more.
  claim every i, visit in @visits {
    is_wasted = i > 0 and visit.sip.drops * 2 < @flow.capacity
    was_known = @learned_at is some(hop) and hop < visit.sip.hop
    match visit.verdict {
      :first_taste => i == 0
      :worthwhile => i > 0 and not is_wasted
      :excused => is_wasted and not (was_known and visit.missed_better)
      :premature => is_wasted and was_known and visit.missed_better
    }
  }
  // Nobody is blamed while any rate but the true one would explain their earlier drinks.
  claim every i, visit in @visits {
    if visit.verdict == :premature {
      every rate: Int {
        rate == @flow.rate or any seen in 0..i { not fits(@visits[seen].sip, rate) }
      }
    }
  }

pub data Review { reports: List<Report>, recalls: List<Recall> }

pub fn letter_of(hole: Int) -> Text { "{Char(u8('A' + hole))}" }

// `missed` has an answer for each hop of the morning.
pub fn visits_to(hole: Hole, missed: [Bool]) -> List<Visit> {
  require missed.size == hole.hops
  claim result.size == hole.sips.size
  claim every i, visit in result {
    visit.sip == hole.sips[i]
      and visit.missed_better == missed[visit.sip.hop - 1]
      and visit.verdict == judge(hole, i, visit.missed_better)
  }

  List.filled_by(hole.sips.size, i => {
    sip = hole.sips[i]
    missed_better = missed[sip.hop - 1]
    Visit { sip, missed_better, verdict: judge(hole, i, missed_better) }
  })
}

// Whether the report is about this hole, with a visit for each hop that landed there.
spec fn describes(report: Report, round: Round, hole: Int) -> Bool {
  site = round.tree.sites[hole]
  made = site.flow.at_dawn + site.flow.rate * round.hops.size
  report.flow == site.flow
    and report.visits.map(visit => visit.sip) == round.holes[hole].sips
    and report.visits.map(visit => visit.sip.hop) == arrivals(round.hops, hole)
    and report.spilled == made - report.drunk - round.holes[hole].drops
    and every visit in report.visits {
      visit.missed_better == had_better(round.tree, round.hops[..visit.sip.hop - 1], hole)
    }
}

fn report_on(round: Round, index: Int, missed: [Bool], recalls: [Recall]) -> Report {
  proved require are_misses(round, missed)
  claim describes(result, round, index)
  claim result.drunk == round.holes[index].drunk()
  claim is_span_of(recalls.filter(recall => recall.hole == index), result.memory)

  hole = round.holes[index]
  prove missed.size == round.hops.size and hole.hops == missed.size
  prove every i, sip in hole.sips { sip.hop == arrivals(round.hops, index)[i] }
  prove every sip in hole.sips {
    1 <= sip.hop <= missed.size and round.hops[sip.hop - 1] == :to_hole(index)
  }

  prove every sip in hole.sips {
    missed[sip.hop - 1] == had_better(round.tree, round.hops[..sip.hop - 1], index)
  }

  Report {
    letter: letter_of(index),
    place: round.tree.place_of(index),
    flow: hole.flow,
    visits: visits_to(hole, missed),
    drunk: hole.drunk(),
    spilled: hole.spilled,
    learned_at: lesson(hole.sips)?.hop,
    memory: span(recalls.filter(recall => recall.hole == index)),
  }
}

pub fn Review.new(round: Round) -> Review {
  claim result.reports.size == round.tree.sites.size
  claim every hole, report in result.reports { describes(report, round, hole) }
  claim result.reports.sum(report => report.drunk) == round.drunk()
  claim result.recalls == memory.recalls(round)
  claim every hole, report in result.reports {
    is_span_of(result.recalls.filter(recall => recall.hole == hole), report.memory)
  }

  // Only a premature return counts as a slip of memory.
  claim every recall in result.recalls {
    if recall.has_slipped { lists_as_premature(result.reports, recall) }
  }

  recalls = memory.recalls(round)
  missed = choice.missed_better(round)
  reports = List.filled_by(round.holes.size, hole => report_on(round, hole, missed, recalls))
  prove every recall in recalls {
    every visit: Int {
      if recall.has_slipped and had_test(round.tree, round.hops, visit, recall) {
        lists_as_premature(reports, recall)
      }
    }
  } by {
    slips_are_premature(round, reports, visit, recall)
  }

  Review { reports, recalls }
}

spec fn lists_as_premature(reports: [Report], slip: Recall) -> Bool {
  opaque

  report = reports.get(slip.hole) else return false
  any visit in report.visits { visit.verdict == :premature and visit.sip.gap == slip.age }
}

proof fn slips_are_premature(round: Round, reports: [Report], visit: Int, slip: Recall) {
  require reports.size == round.tree.sites.size
  require every hole, report in reports { describes(report, round, hole) }
  require slip.has_slipped and had_test(round.tree, round.hops, visit, slip)
  claim lists_as_premature(reports, slip)

  // The slip is the drink that follows the arrivals that its test went by.
  made = visit + slip.age - 1
  report = reports[slip.hole]
  earlier = arrivals(round.hops[..made], slip.hole)
  arrivals_grow(round.hops, made + 1, slip.hole)
  prove describes(report, round, slip.hole)
  prove 1 <= earlier.size < report.visits.size
  prove every i, number in earlier { report.visits[i].sip.hop == number }
  back = report.visits[earlier.size]
  prove back.sip.gap == slip.age

  // It missed a better drink, it was wasted, and an earlier return had shown the rate.
  prove back.missed_better
  prove back.sip.drops * 2 < report.flow.capacity
  prove any i in 1..earlier.size {
    report.flow.rate * (earlier[i] - earlier[i - 1]) < report.flow.capacity
  }

  prove every i in 1..earlier.size {
    report.visits[i].sip.drops
      == min(report.flow.capacity, report.flow.rate * (earlier[i] - earlier[i - 1]))
  }
}

pub fn Report.count(self, verdict: Verdict) -> Int {
  @visits.count(visit => visit.verdict == verdict)
}

// Why a wasted return was let off. If both reasons apply, it's that the rate wasn't known.
pub fn Report.excuse(self, visit: Visit) -> Excuse {
  require @visits.has(visit) and visit.verdict == :excused

  // The reason that's given is true.
  claim (result == :rate_unknown) == every i in 1..@visits.size {
    @visits[i].sip.hop >= visit.sip.hop or @visits[i].sip.drops == @flow.capacity
  }

  claim if result == :nothing_better { not visit.missed_better }

  if @learned_at is some(hop) and hop < visit.sip.hop { :nothing_better } else { :rate_unknown }
}

pub fn Report.is_neglected(self) -> Bool {
  // She's never blamed for a hole that she came to, and that didn't lose a drop.
  claim if @visits.size > 0 and @spilled == 0 { not result }

  @visits.is_empty() or @spilled > @drunk
}

pub fn Review.count(self, verdict: Verdict) -> Int { @reports.sum(report => report.count(verdict)) }

spec fn listed(found: [(Int, Visit)], verdict: Verdict) -> Int {
  found.count(((_, visit)) => visit.verdict == verdict)
}

// Each wasted return, with its hole. The premature ones come first, and each kind is in time order.
pub fn Review.wasted(self) -> List<(Int, Visit)> {
  claim every (hole, visit) in result {
    0 <= hole < @reports.size
      and @reports[hole].visits.has(visit)
      and visit.verdict is :premature | :excused
  }

  claim every hole, report in @reports {
    every visit in report.visits {
      if visit.verdict is :premature | :excused { result.has((hole, visit)) }
    }
  }

  // The list agrees with the counts in its heading.
  claim listed(result, :premature) == @count(:premature)
  claim listed(result, :excused) == @count(:excused)

  claim every i in 1..result.size {
    (above, below) = (result[i - 1].1, result[i].1)
    if above.verdict == below.verdict {
      above.sip.hop <= below.sip.hop
    } else {
      above.verdict == :premature
    }
  }

  var found = List<(Int, Visit)>()
  for hole, report in @reports {
    invariant listed(found, :premature) == @reports[..hole].sum(done => done.count(:premature))
    invariant listed(found, :excused) == @reports[..hole].sum(done => done.count(:excused))

    spec before = found
    for i, visit in report.visits {
      invariant listed(found, :premature)
        == listed(before, :premature) + report.visits[..i].count(done => done.verdict == :premature)
      invariant listed(found, :excused)
        == listed(before, :excused) + report.visits[..i].count(done => done.verdict == :excused)

      if visit.verdict is :premature | :excused { found.push((hole, visit)) }
    }
  }

  found.sorted_by(((_, visit)) => (visit.verdict == :excused, visit.sip.hop))
}

// The worst comes first.
pub fn Review.neglected(self) -> List<Report> {
  claim is_permutation(
    result,
    @reports.filter(report => report.visits.size == 0 or report.drunk < report.spilled),
  )
  claim every i in 1..result.size { result[i - 1].spilled >= result[i].spilled }

  @reports.filter(report => report.is_neglected()).sorted_by(report => -report.spilled)
}

// The time from dawn or a drink, to the next drink or noon.
pub data Filling { from_hop: Int, to_hop: Int, from_drops: Int }

pub fn Report.fillings(self, noon: Int) -> List<Filling> {
  var all = List<Filling>(), from_hop = 0, from_drops = @flow.at_dawn
  for visit in @visits {
    all.push(Filling { from_hop, to_hop: visit.sip.hop, from_drops })
    (from_hop, from_drops) = (visit.sip.hop, 0)
  }

  all.push(Filling { from_hop, to_hop: noon, from_drops })
  all
}
