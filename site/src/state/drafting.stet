// The text that's being edited as a catalog.
import extra/code_view
import ./source

// `text` is `original` with her edits, if she has made any. Edits outlast the dialog, which Escape
// or a stray click can close.
pub var text = ""
var original = ""

pub var is_open = false

// The dialog's field is here because only a var's own file can tie a field to it.
pub view Field(...code_view.CodeField) {<code_view.CodeField value={edit @text} .../>}

pub fn open() {
  if @text == @original { start_from(source.current.text) }
  @is_open = true
}

// Edits to any other text give way, or using them would replace a saved text that she hasn't seen.
pub fn mend(saved: Str) {
  if @original != saved { start_from(saved) }
  @is_open = true
}

fn start_from(next: Str) { (@original, @text) = (next, next) }

pub fn set_text(next: Str) { @text = next }

// Closes the dialog and keeps her edits, unless another tab has already put these very edits to
// use.
pub fn put_aside() {
  // While the saved text is unusable, the made-up catalog is searched only as a stand-in. Edits
  // that happen to give its text haven't been saved, so they're kept.
  is_standing_in = source.own is :unusable(_)
  if @text == source.current.text and not is_standing_in { finish() } else { @is_open = false }
}

// Closes the dialog, and forgets her edits.
pub fn finish() {
  start_from("")
  @is_open = false
}
