// Notices of what couldn't be saved. They stay up, so they take room of their own and cover
// nothing.
import page
import ./current
import ./diary/diary
import ./sound

live is_failing = current.has_failed_to_save or sound.has_failed_to_save
var is_dismissed = false

// Once saving has worked again, the next failure is news.
task forget_dismissal {
  run while not @is_failing

  @is_dismissed = false
}

pub view SavingNotices() {
  if @is_failing and not @is_dismissed {
    <Notice
      text="Your changes couldn't be saved on this device."
      on.dismiss={@is_dismissed = true}
    />
  }
  for loss in diary.losses {
    <Notice
      text="Your finished morning on {loss.tree.title()} couldn't be added to your diary."
      on.dismiss={diary.dismiss(loss.id)}
    />
  }
}

view Notice(text: Str, on.dismiss) {
  var id = page.uuid()

  // The player may be far down a review by the time that an entry is found to be missing.
  task come_into_sight { Window.scroll_into_view("notice-{@id}") }

  <div id="notice-{@id}" class="notice" role="alert">
    <span>{text}</span><button on.click={on.dismiss()}>"Dismiss"</button>
  </div>
}
