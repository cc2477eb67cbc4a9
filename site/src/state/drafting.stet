// The text that's being edited as a catalog.
import ./source

// The text that the dialog opens with. It's none while the dialog is closed.
pub var opened: Text? = none

// Edits outlast the dialog, which Escape or a stray click can close.
var set_aside: Text? = none

pub fn open() { @opened = @set_aside else source.current.text }

pub fn open_with(text: Str) { @opened = text }

pub fn put_aside(text: Str) {
  @set_aside = if text == source.current.text { none } else { text }
  @opened = none
}

pub fn finish() { (@opened, @set_aside) = (none, none) }
