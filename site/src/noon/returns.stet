// The map of wasted returns.
import ../narration { in_drops, in_hops, time_of_day }
import ../rules/review { Excuse, Report, Review, Visit }
import ../rules/tree { Tree }
import ./bead { Bead, Legend }
import ./map { Caption, Finding, Spread, TrunkMap }

pub view Returns(tree: Tree, review: Review) {
  <Spread>
    view map() {
      <TrunkMap tree={tree} label="A map of your drinks at each hole">
        view mark(hole) { <Necklace report={review.reports[hole]}/> }
      </TrunkMap>
    }
    <h3>"{review.count(:premature)} premature, {review.count(:excused)} excused"</h3>
    <p class="muted">
      "A return is wasted if the hole is less than half full. "
      "It's only premature if an earlier drink had shown you that hole's rate, "
      "and another hole in reach held more."
    </p>
    <Legend/>
    <ul>
      for (hole, visit) in review.wasted() key visit.sip.hop {
        report = review.reports[hole]
        <Finding letter={report.letter}>{account(report, visit, tree.hops)}</Finding>
      }
    </ul>
    if review.wasted().is_empty() { <p>"You never came back too soon."</p> }
  </Spread>
}

table in_words(excuse: Excuse) -> Str {
  :rate_unknown   => "No earlier visit on this map had shown you its rate."
  :nothing_better => "Nothing in reach held more."
}

fn account(report: Report, visit: Visit, noon: Int) -> Text {
  sip = visit.sip
  gap = sip.gap else panic("a first taste is never wasted")
  facts =
    "{time_of_day(sip.hop, noon)}: {sip.drops} of {in_drops(sip.capacity)} after {in_hops(gap)}."
  if visit.verdict == :excused { return "Excused at {facts} {in_words(report.excuse(visit))}" }

  learned_at = report.learned_at else panic("a premature return comes after a lesson")
  "Premature at {facts} You saw its rate at {time_of_day(learned_at, noon)}."
}

// A bead for each drink, clockwise from the top.
view Necklace(report: Report) {
  live premature = report.count(:premature)
  live wasted = @premature + report.count(:excused)

  <circle r="30" fill="none" stroke="#7c5a3e55"/>
  for i, visit in report.visits key i {
    <g transform="rotate({i * min(30, 360 / report.visits.size)}) translate(0 -30) scale(1.2)">
      <Bead verdict={visit.verdict}/>
    </g>
  }
  if @wasted > 0 { <Caption text="{@wasted} wasted" is_bad={@premature > 0}/> }
}
