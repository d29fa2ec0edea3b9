// The diary, open. It lies over the page, so that closing it leaves everything as it was.
import icons { Icon }
import widgets/dialog
import ./diary
import ./listing { Listing }
import ./trends { Trends }

pub view Book(on.close) {
  <dialog.Dialog class="leaf" aria-label="Your diary" on.close={on.close()}>
    <div class="bar">
      <h2 tabindex="-1" autofocus>"Your diary"</h2>
      <button aria-label="Close the diary" on.click={on.close()}>
        <Icon name={icons.x}/>"Close"
      </button>
    </div>
    <div class="pages">
      if diary.is_unavailable {
        <p class="alert warning">"This browser wouldn't let your diary be read."</p>
      }
      if diary.damaged_count > 0 {
        <p class="alert warning">
          "{diary.damaged_count.with_noun("entry", "entries")} couldn't be read."
        </p>
      }
      if not diary.contents.entries.is_empty() {
        <Trends entries={diary.contents.entries}/>
        <Listing contents={diary.contents}/>
      } else if not diary.is_loading and not diary.is_unavailable {
        <div class="empty">
          <Icon name={icons.book_open}/>
          <h3>"No mornings yet"</h3>
          <p>"Climb a tree until noon, and that morning is entered here."</p>
        </div>
      }
    </div>
  </dialog.Dialog>
}
