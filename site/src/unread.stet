// The saved plans that couldn't be read, each of which has a notice until the editor dismisses it.
import json { Json }
import storage
import ./desk

// A text stays where it was saved until the editor changes something, so every visit finds it
// again. `dismissed` stops that from bringing its notice back.
pub data Unread { texts: List<Text> = [], dismissed: Text? = none }
pub Unread is Json

// `found` is the text that's saved as the plan just now, or none unless that can't be read.
pub fn Unread.note(edit self, found: Text?) {
  claim every text: Text {
    @texts.has(text) == ((old @texts).has(text) or (found == text and old @dismissed != found))
  }

  if found == @dismissed { return }
  @dismissed = none
  if found is some(text) and not @texts.has(text) { @texts.push(text) }
}

pub fn Unread.dismiss(edit self, text: Str, found: Text?) {
  claim every other: Text {
    @texts.has(other) == ((old @texts).has(other) and other != text)
  }

  @texts.retain(other => other != text)
  if found == text { @dismissed = found }
}

live saved = storage.slot("unread-plans", Unread {})
pub live plans = @saved.value.texts

// The desk's slot reports no outside change for a text that it can't read, and keeps the plan that
// it had.
live other_tabs = storage.watch(desk.plan_key, on.outside_change: check_saved_plan())

task check_after_each_change {
  restart on desk.plan

  check_saved_plan()
}

fn check_saved_plan() {
  found = desk.unreadable_text()
  if found is none and @saved.value == Unread {} { return }
  @saved.change(it => it.note(found))
}

pub fn dismiss(text: Str) {
  found = desk.unreadable_text()
  @saved.change(it => it.dismiss(text, found))
}
