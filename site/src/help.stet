// How to play.

pub view Basics() {
  <ol>
    <li>
      <strong>"Hop to a hole and drink."</strong>
      " They all look alike, full or empty, and half are behind the trunk."
    </li>
    <li>
      <strong>"Each refills at its own pace,"</strong>
      " by the same number of drops every hop, until it's full."
    </li>
    <li>
      <strong>"Drink all you can by noon."</strong>
      " Go back to the quick ones often, and give the slow ones time."
    </li>
  </ol>
}
