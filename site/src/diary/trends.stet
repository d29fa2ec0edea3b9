// How she's getting on with each species, from her first climbs.
import ../narration { in_brief }
import ../rules/entry { Entry }
import ../rules/progress { Progress, progress_on }
import ../rules/rivals { Score, is_no_better_than_luck }
import ../rules/tree { Species }

const chart_width = 280.0

// Beyond these, the figures and then the dots would run into each other.
const most_labeled = 12
const most_dotted = 40

pub view Trends(entries: [Entry]) {
  <div class="trends">
    for species in Species.all {
      if progress_on(entries, species) is some(it) { <Trend species={species} progress={it}/> }
    }
  </div>
}

view Trend(species: Species, progress: Progress) {
  <section class="trend" aria-label={species.title}>
    <div class="title">
      <h3>{species.title}</h3>
      <p>{progress.scores.size.with_noun("first climb", "first climbs")}</p>
    </div>
    <Chart scores={progress.scores}/>
    <dl>
      <div>
        <dt>"Best"</dt><dd>{progress.best.score}</dd><dd>"on {progress.best.tree.title()}"</dd>
      </div>
      <div><dt>"Average"</dt><dd>{progress.average}</dd><dd>{which_climbs(progress)}</dd></div>
      <div>
        <dt>"Memory"</dt>
        <dd>{in_brief(progress.memory)}</dd>
        <dd>"baby: {in_brief(progress.baby_memory)}"</dd>
      </div>
    </dl>
    if is_no_better_than_luck(progress.memory, progress.baby_memory) {
      <p class="luck">"You did no better than luck."</p>
    }
  </section>
}

fn which_climbs(progress: Progress) -> Text {
  if progress.recent < progress.scores.size { "of the last {progress.recent}" } else { "so far" }
}

// Each unit of height is one point, from the baby's total up to Grandmother's.
view Chart(scores: [Score]) {
  live points = List.filled_by(scores.size, i => {
    (((F64(i) + 0.5) * chart_width / F64(scores.size)).to_fixed(1), 100 - scores[i])
  })

  live trail = @points.map(((x, y)) => "{x},{y}").join(" ")

  <svg
    viewBox="-30 -26 320 152"
    role="img"
    aria-label="Scores, from the earliest: {scores.map(score => "{score}").join(", ")}"
  >
    for score in [0, 50, 100] {
      <path class="rule" d="M0 {100 - score}h{chart_width}"/>
      <text x="-5" y={104 - score} text-anchor="end">{score}</text>
    }
    <text class="note" x={chart_width / 2.0} y="119">
      "0 is the baby's total, and 100 is Grandmother's"
    </text>
    <polyline class.crowded={scores.size > most_dotted} points={@trail}/>
    if scores.size <= most_dotted {
      for i, (x, y) in @points key i {
        <circle cx={x} cy={y} r="4"/>
        if scores.size <= most_labeled { <text class="score" x={x} y={y - 9}>{scores[i]}</text> }
      }
    }
  </svg>
}
