// What the morning came to, hole by hole. Everything on the noon map is read from this.
import ./hole { Flow, Hole, Sip }
import ./memory { Recall, Span, span }
import ./round { Round }
import ./trunk { Spot }
import ./verdict { Verdict, judge, lesson }

pub data Visit { sip: Sip, verdict: Verdict }

pub data Report {
  key letter: Text,
  place: Text,
  spot: Spot,
  flow: Flow,
  visits: List<Visit>,
  drunk: Int,
  spilled: Int,
  learned_at: Int?,
  memory: Span,
}

pub data Review { reports: List<Report>, recalls: List<Recall> }

pub fn letter_of(hole: Int) -> Text { "{Char(u8('A' + hole))}" }

pub fn visits_to(hole: Hole) -> List<Visit> {
  claim result.size == hole.sips.size
  claim every i, visit in result {
    visit.sip == hole.sips[i] and visit.verdict == judge(hole, i)
  }

  List.filled_by(hole.sips.size, i => Visit { sip: hole.sips[i], verdict: judge(hole, i) })
}

pub fn Review.new(round: Round) -> Review {
  recalls = memory.recalls(round)
  var reports = List<Report>()
  for index, hole in round.holes {
    reports.push(Report {
      letter: letter_of(index),
      place: round.tree.place_of(index),
      spot: round.tree.sites[index].spot,
      flow: hole.flow,
      visits: visits_to(hole),
      drunk: hole.drunk(),
      spilled: hole.spilled,
      learned_at: lesson(hole.sips)?.hop,
      memory: span(recalls.filter(recall => recall.hole == index)),
    })
  }

  Review { reports, recalls }
}

pub fn Report.count(self, verdict: Verdict) -> Int {
  @visits.count(visit => visit.verdict == verdict)
}

pub fn Report.is_neglected(self) -> Bool { @visits.is_empty() or @spilled > @drunk }

pub fn Review.count(self, verdict: Verdict) -> Int { @reports.sum(report => report.count(verdict)) }

// Each wasted return, with its hole. The premature ones come first, and each kind is in time order.
pub fn Review.wasted(self) -> List<(Int, Visit)> {
  var found = List<(Int, Visit)>()
  for hole, report in @reports {
    for visit in report.visits {
      if visit.verdict is :premature | :excused { found.push((hole, visit)) }
    }
  }

  found.sorted_by(((_, visit)) => (visit.verdict == :excused, visit.sip.hop))
}

// The worst comes first.
pub fn Review.neglected(self) -> List<Report> {
  @reports.filter(report => report.is_neglected()).sorted_by(report => -report.spilled)
}

// The time from dawn or a drink, to the next drink or noon.
pub data Filling { from_hop: Int, to_hop: Int, from_drops: Int }

pub fn Report.fillings(self, noon: Int) -> List<Filling> {
  var all = List<Filling>(), from_hop = 0, from_drops = @flow.at_dawn
  for visit in @visits {
    all.push(Filling { from_hop, to_hop: visit.sip.hop, from_drops })
    (from_hop, from_drops) = (visit.sip.hop, 0)
  }

  all.push(Filling { from_hop, to_hop: noon, from_drops })
  all
}
