// The Workshop's one draft, which is kept in the browser.
//
// It's only read as the Workshop opens, so one tab never disturbs another's building.
import json { Json }
import extra/undo { History }
import ./effects
import ./rules/codes
import ./rules/draft { Draft, Edit }
import ./rules/shop { Shop }
import ./rules/step { Step }
import ./words

data KeptDraft { code: Text }
KeptDraft is Json { is_saved = true }

const draft_key = "draft"

var current: Draft? = none
var history = History<Draft>.new()

// What the browser held when this tab last read or saved the draft.
var last_seen: Text? = none

pub fn draft() -> Draft { @current else panic("the Workshop hasn't been opened") }

// Unless what's kept has changed, the tab goes on with its own draft, which may not have been
// saved.
pub fn open(open_puzzle: Shop) {
  text = Storage.get(:local, draft_key)
  if @current is not none and text == @last_seen { return }
  @last_seen = text
  @history.clear()
  if read(text else "") is some(kept) { @current = kept } else { keep(Draft.copy_of(open_puzzle)) }
}

fn read(text: Str) -> Draft? {
  codes.read_draft((try json.try_decode<KeptDraft>(text)).code)
}

fn keep(next: Draft) {
  claim before Storage.set(_, key, _) { key == "draft" }

  @current = next
  _ = Storage.set(:local, draft_key, json.encode(KeptDraft { code: codes.write_draft(next) }))
  @last_seen = Storage.get(:local, draft_key)
}

pub fn change(asked: Edit) {
  effects.clear()
  next = draft().after(asked) catch flaw { return effects.refuse(words.why_no_edit(flaw)) }
  step_to(next)
}

pub fn copy_from(start: Shop) {
  effects.clear()
  step_to(Draft.copy_of(start))
}

fn step_to(next: Draft) {
  if next == draft() { return }
  @history.record(draft())
  keep(next)
}

// A draft has no start to go back to.
pub fn allows(step: Step) -> Bool {
  match step {
    :undo => @history.can_undo()
    :redo => @history.can_redo()
    :restart => false
  }
}

pub fn apply(step: Step) {
  effects.clear()
  var next = draft()
  has_changed = match step {
    :undo => @history.undo(edit next)
    :redo => @history.redo(edit next)
    :restart => false
  }

  if has_changed { keep(next) }
}
