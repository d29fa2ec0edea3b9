// A browser may keep a page that's left, and Back or Forward then shows it with its old morning. So
// a page that has been left plays no more, and is loaded afresh when it's shown.
//
// In Chromium that isn't enough. If the tab has been to another site and played on since, a kept
// page has an old copy of the tab's storage, and passes that on to the page that replaces it. But
// Chromium discards a kept page that's sent a message, so each save sends them all one.
import browser

const channel = "kept-pages"

pub var has_been_left = false

task reload_on_return {
  await Window.wait_for(["pagehide"])
  @has_been_left = true
  await Window.wait_for(["pageshow"])
  Nav.reload()
}

task listen { KeptPages.listen() }

// This is a port so that page tests can stay in the simulated browser, which has no channels.
pub port KeptPages {
  listen()
  discard_all()
}

pub data OverChannel {}

// A browser may refuse a channel where it refuses storage, and then no copy can be out of date.
pub OverChannel is KeptPages {
  fn listen(self) {
    listening = BroadcastChannel(channel) catch _ { return }
    listening.on_message(_ => {})
  }

  fn discard_all(self) {
    sending = BroadcastChannel(channel) catch _ { return }
    sending.post_message(none)
    sending.close()
  }
}
