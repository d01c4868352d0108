// Keeps the notebook in the browser.
import json
import storage
import widgets/toasts
import ./chalking { Touches }
import ./courtyard { Courtyard, Plot }
import ./merging
import ./notebook { Notebook }
import ./revising

const storage_key = "notebook"

live slot = storage.slot(storage_key, Notebook())

// After a failed save the slot takes in no other tab's work, so this tab keeps its own `book` until
// it can save again. That's the `saved` notebook, which was read from `text`, with this tab's work.
data Draft { book: Notebook, saved: Notebook, text: Text? }

var draft: Draft? = none
pub live book = @draft?.book else @slot.value

// This saves nothing, since the tab that it hears may be about to save again.
live other_tabs = storage.watch(storage_key, on.outside_change: catch_up())

// Merges what other tabs have saved into the draft, if there is one. If no notebook can be read, no
// tab has removed any rows, and all of the draft is unsaved.
fn catch_up() {
  edit kept = @draft else return
  text = Storage.get(:local, storage_key)
  if text == kept.text { return }
  saved = notebook_in(text)
  if saved is some(newest) { kept.book = merging.merged(kept.saved, kept.book, newest) }
  kept.saved = saved else Notebook()
  kept.text = text
}

fn notebook_in(text: Text?) -> Notebook? { json.try_decode<Notebook>(try text) }

// Makes a change to the newest notebook, and tries to save it. The slot can do both by itself, but
// not after a failed save, when it would save over other tabs' work. So then the draft is changed.
fn change<R: Owned>(make_change: pure fn(edit Notebook) -> R) -> R {
  catch_up()
  if edit @draft is some(kept) {
    answer = make_change(edit kept.book)
    save_draft()
    return answer
  }

  answer = @slot.change(make_change)
  if @slot.has_failed { start_draft() }
  answer
}

// The slot still has the change that it couldn't save.
fn start_draft() {
  text = Storage.get(:local, storage_key)
  @draft = Draft { book: @slot.value, saved: notebook_in(text) else Notebook(), text }
}

// This replaces all that's saved, so call `catch_up` first.
fn save_draft() {
  kept = @draft else return
  @slot.set(kept.book)
  if not @slot.has_failed { @draft = none }
}

pub fn has_unsaved_result(plot: Plot) -> Bool {
  @draft is some(kept) and kept.book.is_lifted(plot) and not kept.saved.is_lifted(plot)
}

// There may be room by the time that the player leaves, and no next change to find it.
task save_on_leaving {
  run while @draft is not none

  loop {
    await Window.wait_for(["pagehide"])
    catch_up()
    save_draft()
  }
}

// The slot copies such text to "notebook.unread" before it saves over it.
task warn_if_unreadable {
  run while @slot.is_unreadable

  toasts.show(
    "Your saved notebook couldn't be read, so it's been set aside for a new one.",
    kind: :warning,
    duration: 0s,
  )
}

pub fn note_visit(yard: Courtyard) {
  change(it => {
    it.latest = yard.plot
    revising.revise(edit it, yard)
  })
}

// Gives the touches that made a difference.
pub fn touch(yard: Courtyard, touches: Touches) -> Touches { change(it => it.touch(yard, touches)) }

pub fn lift(yard: Courtyard) { change(it => it.lift(yard)) }

// Gives the tiles whose chalk went with the row.
pub fn remove(plot: Plot) -> List<Int> { change(it => it.remove(plot)) }

// A long notebook is slow to save, so this lets the page be painted first, which takes two frames.
pub action revise(yard: Courtyard) {
  overlap if running

  for _ in 0..2 { _ = await Window.next_frame() }
  change(it => revising.revise(edit it, yard))
}
