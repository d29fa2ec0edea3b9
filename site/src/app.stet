// The page's frame, round either the morning or its review.
import icons { Icon }
import widgets/dialog
import widgets/toasts
import ./chooser { Chooser }
import ./game
import ./noon/noon { Noon }
import ./play { Play }

type Overlay = chooser

var overlay: Overlay? = none

view Page() {
  <div class="app dark">
    <header>
      <h1>"The Marmoset's Morning Round"</h1>
      <button aria-label="{game.name.title()}: choose a tree" on.click={@overlay = :chooser}>
        <Icon name={icons.trees}/>{game.name.title()}
      </button>
    </header>
    if game.is_reviewing { <Noon round={game.round}/> } else { <Play/> }
    if @overlay == :chooser { <Chooser on.close={@overlay = none}/> }
    <dialog.ConfirmDialog/>
    <toasts.ToastList/>
  </div>
}
