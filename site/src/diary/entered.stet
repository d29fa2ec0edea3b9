// The line that the diary adds to a morning's review.
import ../narration { in_drops }
import ../rules/progress { news_of }
import ./diary

pub view Entered(id: Str) {
  found = diary.contents.look_up(id) else return

  <p class="entered">
    <strong>"Score {found.entry.score}"</strong>
    match news_of(found.entry, found.earlier) {
      :nothing => {}
      :best_yet => <span>"Your best {found.entry.tree.species.title} yet."</span>
      :repeat(climb, best_drops) => {
        <span>"Climb {climb} of this tree. Your best before was {in_drops(best_drops)}."</span>
      }
    }
  </p>
}
