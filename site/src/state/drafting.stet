// The text that's being edited as a catalog.
import ./source

// The text that the dialog opens with. It's none while the dialog is closed.
pub var opened: Text? = none

// Edits outlast the dialog, which Escape or a stray click can close.
var set_aside: Text? = none

pub fn open(text: Str) { @opened = @set_aside else text }

pub fn put_aside(text: Str) {
  @set_aside = if text == source.current.text { none } else { text }
  @opened = none
}

pub fn finish() { (@opened, @set_aside) = (none, none) }
