// The diary, open. It lies over the page, so that closing it leaves everything as it was.
import icons { Icon }
import locale
import widgets/dialog
import ../current
import ../noon/noon { Noon }
import ../rules/entry { Entry }
import ../rules/tree_name { TreeName }
import ../saving { SavingNotices }
import ./diary
import ./entered { Entered }
import ./listing { Listing }
import ./trends { Trends }

pub view Book(on.close, on.climb: TreeName) {
  var opened: Text? = none

  <dialog.Dialog class="leaf" aria-label="Your diary" on.close={on.close()}>
    <div class="top-bar">
      <h2 tabindex="-1" autofocus>"Your diary"</h2>
      <Close on.close={on.close()}/>
    </div>
    <SavingNotices/>
    <div class="reading-column">
      if diary.is_unavailable {
        <p class="alert warning">"This browser wouldn't let your diary be read."</p>
      }
      if diary.damaged_count > 0 {
        <p class="alert warning">
          "{diary.damaged_count.with_noun("entry", "entries")} couldn't be read."
        </p>
      }
      if not diary.contents.entries.is_empty() {
        <Trends entries={diary.contents.entries}/>
        <Listing contents={diary.contents} on.open={@opened = value}/>
      } else if not diary.is_loading and not diary.is_unavailable {
        <div class="empty">
          <Icon name={icons.book_open}/>
          <h3>"No mornings yet"</h3>
          <p>"Climb a tree until noon, and that morning is entered here."</p>
        </div>
      }
    </div>
  </dialog.Dialog>

  // This is asked again here, since a first hop may land after its tree's entry has been opened.
  if @opened is some(id)
      and diary.contents.look_up(id) is some(found)
      and not current.is_given_away_by(found.entry.tree) {
    <LookingBack
      key={id}
      id={id}
      entry={found.entry}
      on.back={@opened = none}
      on.close={on.close()}
      on.climb={on.climb(value)}
    />
  }
}

view LookingBack(id: Text, entry: Entry, on.back, on.close, on.climb: TreeName) {
  <dialog.Dialog class="leaf" aria-label={entry.tree.title()} on.close={on.back()}>
    <div class="top-bar">
      <button aria-label="Back to the diary" on.click={on.back()}>
        <Icon name={icons.arrow_left}/>"Diary"
      </button>
      <h2 class="dated">"{entry.tree.title()}, " <span>{locale.date(entry.date)}</span></h2>
      <Close on.close={on.close()}/>
    </div>
    <Noon name={entry.tree} round={entry.round()} on.climb={on.climb(value)}>
      <Entered id={id}/>
    </Noon>
  </dialog.Dialog>
}

view Close(on.close) {
  <button aria-label="Close the diary" on.click={on.close()}><Icon name={icons.x}/>"Close"</button>
}
