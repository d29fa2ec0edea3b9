// The page's frame, round either the morning or its review.
import icons { Icon }
import widgets/dialog
import widgets/shortcuts
import widgets/toasts
import ./chooser { Chooser }
import ./current
import ./diary/book { Book }
import ./diary/entered { Entered }
import ./game
import ./help { Help }
import ./kept_page { KeptPages, OverChannel }
import ./keys
import ./leaving { may_leave_by_entry }
import ./links
import ./noon/noon { Noon }
import ./play { Play }
import ./rules/tree_name { TreeName }
import ./saving { SavingNotices }
import ./sound

with KeptPages = OverChannel {}

type Overlay = chooser | help

var overlay: Overlay? = none
var is_diary_open = false
var listener = shortcuts.Listener()
var is_using_keys = false

live commands = if @is_diary_open {
  []
} else if @overlay is not none {
  [keys.diary]
} else if current.round.is_noon() {
  keys.everywhere
} else {
  keys.drinking(current.round) + keys.circling + [keys.take_back] + keys.everywhere
}

task follow_link { await links.follow() }

fn press(event: KeyEvent) {
  @is_using_keys = true
  order = @listener.press(event, @commands) else return
  match order {
    // A key that's held down would spend the whole morning.
    :hop(hop) => if not event.repeat { game.make(hop) }
    :take_back => if not event.repeat { game.take_back() }
    :choose_tree => @overlay = :chooser
    :diary => @is_diary_open = true
    :help => @overlay = :help
  }
}

action climb_from_diary(chosen: TreeName) {
  skip if running

  if not await may_leave_by_entry(chosen) { return }
  game.start(chosen)
  @is_diary_open = false
  @overlay = none
}

view Page() {
  if kept_page.has_been_left {
    // This shows until the page has been loaded again, and the player can stop that.
    <main class="app dark empty">
      <button on.click={Nav.reload()}>"Return to your morning"</button>
    </main>
  } else {
    <Game/>
  }
}

view Game() {
  <div class="app dark" on.keydown={press(event)} on.pointerdown={@is_using_keys = false}>
    <header class="top-bar">
      <h1 aria-label="The Marmoset's Morning Round">
        <span><span>"The Marmoset's "</span>"Morning Round"</span>
      </h1>
      <button aria-label="{current.name.title()}: choose a tree" on.click={@overlay = :chooser}>
        <Icon name={icons.trees}/>{current.name.title()}
      </button>
      <button on.click={@is_diary_open = true}>
        <Icon name={icons.book_open}/>"Diary"
      </button>
      <button
        class="ghost icon"
        aria-label="Sound"
        aria-pressed={sound.is_on}
        on.click={sound.toggle()}
      >
        <Icon name={if sound.is_on { icons.volume_2 } else { icons.volume_x }}/>
      </button>
      <button class="ghost icon" aria-label="Help" on.click={@overlay = :help}>
        <Icon name={icons.circle_question_mark}/>
      </button>
    </header>
    <SavingNotices/>
    if game.is_reviewing {
      <Noon name={current.name} round={current.round} on.climb={game.start(value)}>
        if current.morning.entry_id is some(id) { <Entered id={id}/> }
      </Noon>
    } else {
      <Play shows_keys={@is_using_keys}/>
    }
    if @overlay == :chooser {
      <Chooser on.close={@overlay = none} on.keydown={press(event)}/>
    }
    if @overlay == :help {
      <Help on.close={@overlay = none} on.keydown={press(event)}/>
    }
    if @is_diary_open {
      <Book on.close={@is_diary_open = false} on.climb={climb_from_diary(value)}/>
    }
    <dialog.ConfirmDialog/>
    <toasts.ToastList/>
  </div>
}
