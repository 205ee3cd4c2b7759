// Keeps the logbook in the browser, and says what's wrong when it can't.
import json
import storage
import ./logbook { Logbook }

const logbook_key = "logbook"

// This tab's logbook. The slot takes in what other tabs save, but once a save has failed, it goes
// its own way until one succeeds.
live slot = storage.slot(logbook_key, Logbook {}, from_text: Logbook.from_saved)

pub live logbook = @slot.value
pub live listed = @logbook.listed()

// What's really in storage. It's left as text until it's needed, since a long one is slow to read.
fn text_in_storage() -> Text { Storage.get(:local, logbook_key) else "" }

fn logbook_in(text: Str) -> Logbook { Logbook.from_saved(text) else Logbook {} }

// That text as this tab last heard of it, when the tab was opened, and when saves began to fail.
var last_heard = text_in_storage()
var at_opening = @last_heard
var at_first_failure = ""

// Nothing reads this. It only has to exist, to hear of what other tabs save.
live other_tabs = storage.watch(logbook_key, on.outside_change: @last_heard = text_in_storage())

pub fn change<R: Owned>(make_change: pure fn(edit Logbook) -> R) -> R {
  had_failed = @slot.has_failed
  outcome = @slot.change(make_change)
  @last_heard = text_in_storage()
  if not had_failed { @at_first_failure = @last_heard }
  outcome
}

pub live after_a_reload = if @slot.has_failed { logbook_in(@last_heard) } else { @logbook }

// This has even what a frozen tab hasn't heard of. A live value can't ask storage, so it's for
// handlers.
pub fn in_storage() -> Logbook { logbook_in(text_in_storage()) }

// `unsaved_moves` passes once there's room, but `needs_a_reload` doesn't.
pub type Trouble = unreadable | unsaved_moves | needs_a_reload

pub live trouble: Trouble? = if @slot.has_failed {
  if @is_overtaken or @is_from_a_later_release { :needs_a_reload } else { :unsaved_moves }
} else if @slot.is_unreadable {
  :unreadable
} else {
  none
}

// Once a save has failed, the slot won't write over any text but the one that it failed on.
live is_overtaken = @last_heard != @at_first_failure

// Nor will it write over what a later release has saved since this tab was opened.
live is_from_a_later_release = @last_heard != @at_opening and not is_wholly_readable(@last_heard)

fn is_wholly_readable(text: Str) -> Bool {
  _ = json.decode_saved<Logbook>(text) catch _ { return false }
  true
}
