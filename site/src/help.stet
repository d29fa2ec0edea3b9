// How to play.
import widgets/dialog
import widgets/shortcuts
import ./keys

const listed_keys = keys.circling + [keys.take_back] + keys.everywhere

pub view Basics() {
  <ol>
    <li>
      <strong>"Hop to a hole and drink."</strong>
      " They all look alike, full or empty, and half are behind the trunk."
    </li>
    <li>
      <strong>"Each refills at its own pace,"</strong>
      " by the same number of drops every hop, until it's full."
    </li>
    <li>
      <strong>"Drink all you can by noon."</strong>
      " Go back to the quick ones often, and give the slow ones time."
    </li>
  </ol>
}

pub view Help(on.close, ...dialog) {
  <dialog.Dialog aria-label="How to play" on.close={on.close()} ...>
    <h2 tabindex="-1" autofocus>"How to play"</h2>
    <div class="stack">
      <p>"A pygmy marmoset gnaws holes in the bark, and comes back when the sap has gathered."</p>
      <Basics/>
      <p>
        "A return shows you a hole's rate, unless you find it full. "
        "If nothing in sight is worth a visit, you can spend a hop circling the trunk."
      </p>
      <p>"Once in a morning, the Take back button or the U key takes back your latest hop."</p>
      <p>"Each morning that you finish goes in your diary, which the Diary button opens."</p>
      <div class="wide-only">
        <p>"The number keys pick a hole, counting from the left."</p>
        <shortcuts.Sheet commands={listed_keys}/>
      </div>
      <button class="primary" on.click={on.close()}>"Got it"</button>
    </div>
  </dialog.Dialog>
}
