// The review that comes at noon.
import page
import widgets/tabs
import ../narration { in_brief, in_drops }
import ../rules/memory { span }
import ../rules/review { Review }
import ../rules/rivals { Rivals, Standing }
import ../rules/round { Round }
import ../rules/tree_name { TreeName }
import ./forgetting { Forgetting }
import ./ledger { Ledger }
import ./neglect { Neglect }
import ./onward { Onward }
import ./rerun { Rerun }
import ./returns { Returns }

table Lens | title: Str {
  returns  | "Wasted returns"
  neglect  | "Neglected holes"
  memory   | "Memory"
  rerun    | "Replay"
}

// `children` go under the heading.
pub view Noon(name: TreeName, round: Round, children: view(), on.climb: TreeName) {
  live review = Review(round)
  live others = Rivals(round.tree)
  live standing = @others.standing(round)

  <main class="noon reading-column">
    <div class="outcome">
      <div class="stack">
        <h2 tabindex="-1" autofocus>{@standing.rank().title}</h2>
        children()
        <Onward name={name} drunk={round.drunk()} on.climb={on.climb(value)}/>
      </div>
      <Totals standing={@standing}/>
    </div>
    <Lenses round={round} review={@review} grandmother={@others.grandmother}/>
    <Ledger review={@review} noon={round.tree.hops}/>
  </main>
}

view Lenses(round: Round, review: Review, grandmother: Round) {
  var chosen = Lens.returns

  // An entry's review may be open over this morning's.
  var id = page.uuid()

  live baby_memory = rivals.baby_memory(round.tree)

  <tabs.Tabs
    id="lenses-{@id}"
    aria-label="What the map shows"
    items={Lens.all}
    selected={@chosen}
    on.select={@chosen = value}
  >
    view label(lens) {
      <span>{lens.title}</span>
      <strong class="figure">
        match lens {
          :returns => "{review.wasted().size}"
          :neglect => "{review.neglected().size}"
          :memory => "{in_brief(span(review.recalls))}"
          :rerun => "See the sap"
        }
      </strong>
    }
  </tabs.Tabs>
  <tabs.Panel id="lenses-{@id}">
    match @chosen {
      :returns => <Returns tree={round.tree} review={review}/>
      :neglect => <Neglect tree={round.tree} review={review}/>
      :memory => <Forgetting tree={round.tree} review={review} baby={@baby_memory}/>
      :rerun => <Rerun yours={round} grandmothers={grandmother}/>
    }
  </tabs.Panel>
}

view Totals(standing: Standing) {
  live most = max(1, max(standing.player, max(standing.baby, standing.grandmother)))

  <dl class="totals">
    <Total who="The baby, who hops at random" drops={standing.baby} most={@most}/>
    <Total who="You" drops={standing.player} most={@most} is_player={true}/>
    <Total who="Grandmother, who knows every hole" drops={standing.grandmother} most={@most}/>
  </dl>
}

view Total(who: Str, drops: Int, most: Int, is_player: Bool = false) {
  <div class.player={is_player}>
    <dt>{who}</dt>
    <dd class="amount">{in_drops(drops)}</dd>
    <dd class="bar" aria-hidden="true" style.width="{drops * 100 / most}%"></dd>
  </div>
}
