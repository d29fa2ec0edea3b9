import ./game
import ./noon/noon { Noon }
import ./play { Play }

view Page() {
  <div class="app dark">
    <header>
      <h1>"The Marmoset's Morning Round"</h1>
    </header>
    if game.is_reviewing { <Noon round={game.round}/> } else { <Play/> }
  </div>
}
