// The dialog that starts a morning on another tree.
import widgets/dialog
import ./current
import ./game
import ./leaving
import ./rules/tree { Seed, Species, last_seed }
import ./rules/tree_name { TreeName }
import ./seeds { random_seed, todays_seed }

pub view Chooser(on.close, ...dialog) {
  var species = current.name.species
  var seed: Seed? = random_seed()

  fn climb() {
    number = @seed else return
    game.start(TreeName { species: @species, seed: number })
    on.close()
  }

  <dialog.Dialog aria-label="Choose a tree" on.close={on.close()} ...>
    <h2>"Choose a tree"</h2>
    <form on.submit={climb()}>
      <div class="kinds" role="group" aria-label="Species">
        for kind in Species.all {
          <button
            type="button"
            class="plain kind"
            aria-pressed={kind == @species}
            autofocus={kind == @species}
            on.click={@species = kind}
          >
            <strong>{kind.title}</strong>
            <span>{kind.mood}</span>
            <small>"{kind.rates().size} holes"</small>
            <small>"{kind.hops} hops"</small>
          </button>
        }
      </div>
      <div class="numbering">
        <label>"Tree number" <input inputmode="numeric" value={edit @seed}/></label>
        <button type="button" on.click={@seed = todays_seed()}>"Today's tree"</button>
      </div>
      <p class="muted">"Each number from 1 to {last_seed} grows the same tree for everyone."</p>
      if leaving.has_unreviewed_hops {
        <p class="warning">"This ends the morning that you're playing."</p>
      }
      <footer>
        <button type="button" on.click={on.close()}>"Cancel"</button>
        <button class="primary" disabled={@seed is none}>"Climb it"</button>
      </footer>
    </form>
  </dialog.Dialog>
}
