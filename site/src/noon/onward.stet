// What to do after a morning.
import browser
import icons { Icon }
import widgets/toasts
import ../narration { in_drops }
import ../rules/tree_name { TreeName }
import ../seeds { random_seed }

action share(name: TreeName, drunk: Int) {
  skip if running

  link = "{window.location.origin}/?tree={name.code()}"
  boast = "I drank {in_drops(drunk)} on {name.title()}."
  if await Clipboard.write("{boast} Can you do better? {link}") {
    toasts.show("Copied your total, and a link to this tree.", kind: :success)
  } else {
    toasts.show("This browser wouldn't copy the link, which is {link}", duration: 0s)
  }
}

pub view Onward(name: TreeName, drunk: Int, on.climb: TreeName) {
  <div class="row">
    <button class="primary" on.click={on.climb(TreeName { ..name, seed: random_seed() })}>
      <Icon name={icons.sunrise}/>"Another {name.species.title}"
    </button>
    <button on.click={on.climb(name)}>
      <Icon name={icons.rotate_ccw}/>"This tree again"
    </button>
    <button on.click={share(name, drunk)}><Icon name={icons.link}/>"Challenge a friend"</button>
  </div>
}
