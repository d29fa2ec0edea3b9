// What to do after a morning.
import browser
import icons { Icon }
import widgets/toasts
import ../game
import ../rules/morning { TreeName }

action share() {
  skip if running

  link = "{window.location.origin}/?tree={game.name.code()}"
  boast = "I drank {game.round.drunk().with_noun("drop", "drops")} on {game.name.title()}."
  if await Clipboard.write("{boast} Can you do better? {link}") {
    toasts.show("Copied your total, and a link to this tree.", kind: :success)
  } else {
    toasts.show("This browser wouldn't copy the link, which is {link}", duration: 0s)
  }
}

pub view Onward() {
  <div class="row">
    <button
      class="primary"
      on.click={game.start(TreeName { ..game.name, seed: game.random_seed() })}
    >
      <Icon name={icons.sunrise}/>"Another {game.name.species.title}"
    </button>
    <button on.click={game.start(game.name)}>
      <Icon name={icons.rotate_ccw}/>"This tree again"
    </button>
    <button on.click={share()}><Icon name={icons.link}/>"Challenge a friend"</button>
  </div>
}
