// The map of how long visits stayed in memory, and the player's own forgetting curve.
import ../narration { in_brief, in_hops }
import ../rules/memory { Span, certain, curve, span }
import ../rules/review { Review }
import ../rules/rivals { is_no_better_than_luck }
import ../rules/tree { Tree }
import ./map { Caption, Spread, TrunkMap }

fn headline(lasted: Span) -> Text {
  match lasted {
    :untested => "Your memory was never put to the test"
    :at_least(hops) => "A visit stayed with you for at least {in_hops(hops)}"
    :about(hops) => "A visit stayed with you for about {in_hops(hops)}"
  }
}

pub view Forgetting(tree: Tree, review: Review, baby: Span) {
  live lasted = span(review.recalls)

  <Spread>
    view map() {
      <TrunkMap tree={tree} label="A map of how many hops a visit to each hole stayed in memory">
        view mark(hole) {
          at_hole = review.reports[hole].memory
          <Rays lasted={at_hole}/>
          if at_hole != :untested {
            <Caption text={in_brief(at_hole)} is_bad={at_hole is :about(_)}/>
          }
        }
      </TrunkMap>
    }
    <h3>{headline(@lasted)}</h3>
    <p>
      "The baby, who remembers nothing, gets {in_brief(baby)} on this tree by luck."
      if is_no_better_than_luck(@lasted, baby) { " You did no better than luck." }
    </p>
    <p class="muted">
      "Once you know a hole's rate, passing it by while it's under half full counts as remembering "
      "your last visit. Going back is a slip. Neither counts unless another hole in reach held more. "
      "This is an estimate, since luck looks like memory too."
    </p>
    <Key/>
    if not review.recalls.is_empty() {
      slips = review.recalls.count(recall => recall.has_slipped)
      <Curve shares={curve(review.recalls)}/>
      <p>
        "{review.recalls.size.with_noun("visit was", "visits were")} put to the test, and {slips} slipped."
      </p>
    }
  </Spread>
}

// A ray for each hop.
view Rays(lasted: Span) {
  if lasted is :about(hops) | :at_least(hops) {
    for ray in 0..hops {
      <path
        class="ray"
        class.faded={lasted is :about(_)}
        d="M0-23v-11"
        transform="rotate({ray * 17})"
      />
    }
  }
}

view Key() {
  <div class="key" role="group" aria-label="Key to the map">
    <p>"Each ray is one hop for which a visit to that hole stayed with you."</p>
    <Sample lasted={:at_least(5)}>"Green: at least that long. It wasn't tested for longer."</Sample>
    <Sample lasted={:about(5)}>"Red: about that long, and then you slipped."</Sample>
    <Sample lasted={:untested}>"No rays: no visit there was put to the test."</Sample>
  </div>
}

view Sample(lasted: Span, children: view()) {
  <p class="sample">
    <svg viewBox="-21 -38 59 59" aria-hidden="true">
      <Rays lasted={lasted}/>
      <circle r="17"/>
    </svg>
    <span>children()</span>
  </p>
}

// The bars start at one hop, and each unit of their height is one percent.
view Curve(shares: List<Int>) {
  live step = 270.0 / F64(shares.size - 1)

  <figure>
    <figcaption>"Visits still remembered"</figcaption>
    <svg
      viewBox="-42 -10 316 146"
      role="img"
      aria-label="The share of visits that were remembered, by the hops since"
    >
      for age in 1..shares.size {
        percent = shares[age] * 100 / certain
        left = F64(age - 1) * @step
        <rect
          class="share"
          class.faded={shares[age] * 2 <= certain}
          x={left + 1.0}
          y={100 - percent}
          width={@step - 2.0}
          height={percent}
          rx="2"
        />
        if shares.size <= 14 or age % 2 == 0 {
          <text x={left + @step / 2.0} y="115" text-anchor="middle">{age}</text>
        }
      }
      for percent in [0, 50, 100] {
        <path class="rule" d="M0 {100 - percent}h270"/>
        <text x="-6" y={104 - percent} text-anchor="end">"{percent}%"</text>
      }
      <text x="135" y="132" text-anchor="middle">"hops since the visit"</text>
    </svg>
  </figure>
}
