// A dialog that sets the sample from a design's CSS.
import widgets/dialog
import ../rules/pasted_css/applying
import ../rules/pasted_css/css_reader { Reading }
import ../state/sample { Sample }
import ./specimen { Specimen }
import ./undoing
import ./values { ValueText }

pub const example = """
  background: #0f766e;
  color: white;
  height: 36px;
  padding: 0 14px;
  border-radius: 4px;
  cursor: pointer;
  """

// It outlasts the dialog, which Escape or a stray click can close.
var css = ""

pub view PasteDialog(on.close) {
  live field = undoing.renewable_field()
  live reading = css_reader.read(@css)
  live look = applying.with_pasted(sample.look, @reading.values)

  fn try_example() {
    @css = example
    @field.renew()
  }

  fn finish() {
    @css = ""
    on.close()
  }

  fn accept() {
    sample.start_from(Sample { ..sample.current, look: @look })
    finish()
  }

  <dialog.Dialog class="paste" aria-label="Paste a design's CSS" on.close={on.close()}>
    <div class="stack">
      <h2>"Paste a design's CSS"</h2>
      <p class="muted">
        "The sample keeps whatever the CSS doesn't mention. "
        <button class="link" disabled={not @css.is_blank()} on.click={try_example()}>
          "Try an example"
        </button>
      </p>
      // A CodeField would keep Tab until Escape is pressed, and Escape closes the dialog.
      <textarea
        key={@field.key}
        value={edit @css}
        aria-label="CSS"
        spellcheck="false"
        autofocus={@field.autofocus}
      ></textarea>
      <div class="artboard"><Specimen look={@look}/></div>
      <Findings reading={@reading}/>
      <footer class="row">
        <button class="end" on.click={finish()}>"Cancel"</button>
        <button class="primary" disabled={@reading.values.is_empty()} on.click={accept()}>
          "Use it"
        </button>
      </footer>
    </div>
  </dialog.Dialog>
}

view Findings(reading: Reading) {
  if not reading.values.is_empty() {
    <ul class="settings" aria-label="Read from the CSS">
      for pasted in reading.values key pasted.property {
        <li>
          "{pasted.property.label} " <ValueText property={pasted.property} value={pasted.value}/>
        </li>
      }
    </ul>
  }
  if not reading.overruled.is_empty() {
    <p class="overruled warning">"Overruled: {reading.overruled.join("; ")}"</p>
  }
  if not reading.skipped.is_empty() {
    <p class="skipped warning">"Left out: {reading.skipped.join("; ")}"</p>
  }
}
