// The mark for one drink. Each verdict has its own shape as well as its own color.
import ../rules/verdict { Verdict }

table meaning(verdict: Verdict) -> Str {
  :first_taste => "First taste"
  :worthwhile  => "Worth the hop"
  :excused     => "Wasted, but excused"
  :premature   => "Premature"
}

pub view Bead(verdict: Verdict) {
  match verdict {
    :first_taste => <circle class="bead first" r="3.5" fill="#8f8068"/>
    :worthwhile => <circle class="bead worthwhile" r="5" fill="#2f9e62"/>
    :excused => <circle
      class="bead excused"
      r="4.2"
      fill="none"
      stroke="#d98200"
      stroke-width="2.6"
    />
    :premature => <path class="bead premature" d="M0-7L7 0L0 7L-7 0z" fill="#e5432c"/>
  }
}

pub view Legend() {
  <p class="legend muted">
    for verdict in Verdict.all {
      <span>
        <svg viewBox="-8 -8 16 16" aria-hidden="true"><Bead verdict={verdict}/></svg>
        {meaning(verdict)}
      </span>
    }
  </p>
}
