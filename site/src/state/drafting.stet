// The text that's being edited as a catalog.
import ./source

// `text` is `original` with her edits, if she has made any.
pub data Draft { original: Text, text: Text }

// What the dialog opens with. It's none while the dialog is closed.
pub var opened: Draft? = none

// Edits outlast the dialog, which Escape or a stray click can close.
var set_aside: Draft? = none

pub fn open() { @opened = @set_aside else unedited(source.current.text) }

// Edits to any other text give way, or using them would replace a saved text that she hasn't seen.
pub fn mend(saved: Str) {
  @opened = if @set_aside?.original == saved { @set_aside } else { unedited(saved) }
}

fn unedited(text: Str) -> Draft { Draft { original: text, text } }

pub fn put_aside(text: Str) {
  draft = @opened else return

  // Another tab may have saved these very edits.
  is_used = text == source.current.text and source.own is not :unusable(_)
  @set_aside = if text == draft.original or is_used { none } else { Draft { ..draft, text } }
  @opened = none
}

pub fn finish() { (@opened, @set_aside) = (none, none) }
