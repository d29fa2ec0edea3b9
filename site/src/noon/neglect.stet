// The map of neglected holes.
import ../narration { in_drops }
import ../rules/review { Report, Review }
import ../rules/tree { Tree }
import ./map { Caption, Finding, Spread, TrunkMap }

pub view Neglect(tree: Tree, review: Review) {
  <Spread>
    view map() {
      <TrunkMap tree={tree} label="A map of the sap that each hole spilled">
        view mark(hole) { <Puddle report={review.reports[hole]}/> }
      </TrunkMap>
    }
    <h3>"{in_drops(review.reports.sum(report => report.spilled))} ran down the bark"</h3>
    <p class="muted">
      "A full hole spills whatever else seeps in. "
      "It was neglected if it spilled more than you drank from it, or if you never came."
    </p>
    <ul>
      for report in review.neglected() {
        <Finding letter={report.letter}>{account(report)}</Finding>
      }
    </ul>
    if review.neglected().is_empty() { <p>"You looked after every hole."</p> }
  </Spread>
}

fn account(report: Report) -> Text {
  visits = report.visits.size.with_noun("visit", "visits")
  care = if report.visits.is_empty() {
    "You never came."
  } else {
    "You drank {report.drunk} in {visits}."
  }

  "The hole {report.place} spilled {in_drops(report.spilled)}. {care}"
}

// The ring that shows round the hole has an area in proportion to the spill.
view Puddle(report: Report) {
  live radius = (17.0 * 17.0 + F64(report.spilled) * 2.0).sqrt()

  <circle class="puddle" r={@radius.to_fixed(1)} fill="#f5b53f"/>
  if report.is_neglected() {
    <circle r={@radius + 3.0} fill="none" stroke="#b42a18" stroke-width="2" stroke-dasharray="5 4"/>
  }
  if report.spilled > 0 {
    <Caption text="{report.spilled} spilled" is_bad={report.is_neglected()}/>
  }
}
