// The browser's own undo, in the fields whose whole text the page can replace.

// A field's undo steps outlast a change that the page makes to its text, so Ctrl+Z would apply the
// old text's steps to the new. A new element has none. So give the field this `key` and
// `autofocus`, and call `renew` whenever its text is replaced.
pub helper renewable_field() {
  pub var key = 0

  // An element with `autofocus` takes the focus whenever it appears. The first should, as its
  // dialog opens, but a later one would take it from the button that she has just pressed.
  pub live autofocus = @key == 0

  pub fn renew() { @key += 1 }
}
