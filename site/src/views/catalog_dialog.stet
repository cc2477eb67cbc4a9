// A dialog that edits the catalog as text.
import extra/code_view
import widgets/dialog
import ../rules/catalog { Catalog }
import ../rules/mistake { Mistake }
import ../state/drafting
import ../state/switching

type Reading = accepted(Catalog) | refused(List<Mistake>)

fn reading_of(text: Str) -> Reading {
  :accepted(catalog.read(text) catch refusal { return :refused(refusal.mistakes) })
}

pub view CatalogDialog(first_text: Str) {
  var text = first_text
  live reading = reading_of(@text)

  fn accept() {
    if @reading is :accepted(next) { switching.use(next) }
  }

  <dialog.Dialog
    class="catalog-dialog"
    aria-label="Your catalog"
    on.close={drafting.put_aside(@text)}
  >
    <div class="stack">
      <h2>"Your catalog"</h2>
      // The field keeps Tab until Escape is pressed, so there Escape mustn't close the dialog.
      <code_view.CodeField
        value={edit @text}
        aria-label="Catalog text"
        aria-describedby="catalog-keys"
        autofocus
        on.keydown.escape={event.prevent_default()}
      />
      <Findings reading={@reading}/>
      <footer class="row">
        <small id="catalog-keys" class="muted wide-only">
          "Tab indents. Escape and then Tab moves on."
        </small>
        <button class="end" on.click={drafting.finish()}>"Cancel"</button>
        <button class="primary" disabled={@reading is :refused(_)} on.click={accept()}>
          "Use it"
        </button>
      </footer>
    </div>
  </dialog.Dialog>
}

view Findings(reading: Reading) {
  match reading {
    :accepted(read) => <p class="counts success" role="status">{counts(read)}</p>
    :refused(mistakes) => {
      <p class="counts danger" role="status">
        "It has {mistakes.size.with_noun("mistake", "mistakes")}."
      </p>
      <ul class="mistakes" aria-label="Mistakes" tabindex="0">
        for at, mistake in mistakes key at row_height 22 { <li>{mistake.sentence()}</li> }
      </ul>
    }
  }
}

fn counts(read: Catalog) -> Text {
  families = read.families.size.with_noun("family", "families")
  components = read.components.size.with_noun("component", "components")
  "It has {families}, {components} and {read.variants.size.with_noun("combination", "combinations")}."
}
