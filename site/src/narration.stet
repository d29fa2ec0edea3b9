// The words that the screens share, and what the page says about the morning as it goes by.
import ./rules/hole { Sip }
import ./rules/memory { Span }
import ./rules/round { Round }
import ./rules/verdict { rate_shown }

// A morning runs from six until noon, however many hops it has.
pub fn time_of_day(hop: Int, hops: Int) -> Text {
  minutes = 6 * 60 + hop * 6 * 60 / hops
  "{minutes / 60}:{(minutes % 60).zero_pad(2)}"
}

pub fn in_hops(count: Int) -> Text { count.with_noun("hop", "hops") }
pub fn in_drops(count: Int) -> Text { count.with_noun("drop", "drops") }

pub fn in_brief(lasted: Span) -> Text {
  match lasted {
    :untested => "untested"
    :at_least(hops) => "{hops}+ hops"
    :about(hops) => in_hops(hops)
  }
}

pub data Remark { headline: Text, detail: Text }

pub const taken_back = Remark {
  headline: "Hop taken back.",
  detail: "That was your one for this morning.",
}

pub fn latest_remark(round: Round) -> Remark {
  if round.hops.is_empty() {
    return Remark {
      headline: "Pick a hole to drink from",
      detail: "You'll only see how full it was once it's empty.",
    }
  }

  sip = round.current_sip() else {
    landmark = round.tree.marks[round.spot.side].landmark
    return Remark {
      headline: "Round to the {landmark.name}",
      detail: "Nothing to drink here, but the sap keeps seeping.",
    }
  }

  Remark { headline: "{sip.drops} of {in_drops(sip.capacity)}", detail: lesson_of(sip) }
}

// The rate is spelled out whenever a sip gives it away, so the review never blames anyone for a
// sum that they didn't do.
fn lesson_of(sip: Sip) -> Text {
  gap = sip.gap else return "A first taste. Come back to learn how fast it refills."
  rate = rate_shown(sip) else return "Full after {in_hops(gap)}. It may have filled sooner."
  "That took {in_hops(gap)}, so it gains {in_drops(rate)} a hop."
}
