// A dialog that edits the catalog as text.
import icons { Icon }
import uploads
import widgets/dialog
import ../rules/catalog_text/catalog { Catalog }
import ../rules/catalog_text/mistake { Mistake }
import ../rules/words { shortened }
import ../state/drafting
import ../state/source
import ../state/switching
import ./reference { Reference }
import ./undoing

// A file may start with one, which is no part of its text.
const byte_order_mark_size = 3

type Reading = accepted(Catalog) | refused(List<Mistake>)

fn reading_of(text: Str) -> Reading {
  :accepted(catalog.read(text) catch refusal { return :refused(refusal.mistakes) })
}

pub view CatalogDialog() {
  // It's only for the note that the dialog opened on another text, which her typing doesn't change.
  var opened_with = drafting.text
  var follows_escape = false
  var file_trouble: Text? = none
  live field = undoing.renewable_field()
  live reading = reading_of(drafting.text)

  action open_file(file: File) {
    restart if running

    @file_trouble = none
    refusal = "{shortened(Files.name(file))} wasn't opened."
    if Files.size(file) > catalog.max_bytes + byte_order_mark_size {
      @file_trouble = "{refusal} {catalog.too_long.sentence()}"
    } else if await Files.read_text(file) is some(contents) and not contents.has(0) {
      drafting.set_text(contents)
      @field.renew()
    } else {
      @file_trouble = "{refusal} It couldn't be read as UTF-8 text."
    }
  }

  fn accept() {
    if @reading is :accepted(next) { switching.use(next) }
  }

  <dialog.Dialog class="catalog-dialog" aria-label="Your catalog" on.close={drafting.put_aside()}>
    <div class="stack">
      <header class="row">
        <h2>"Your catalog"</h2>
        <div class="row">
          <uploads.FileButton
            class="small"
            multiple={false}
            on.files={for file in value { open_file(file) }}
          >
            <Icon name={icons.folder_open}/>"Open a file"
          </uploads.FileButton>
          <button
            class="small"
            on.click={Files.download(Files.from_bytes("catalog.txt", "text/plain", drafting.text))}
          >
            <Icon name={icons.download}/>"Download"
          </button>
        </div>
      </header>
      if @opened_with != source.current.text {
        <p class="muted">"This text isn't the one that's being searched."</p>
      }
      if @file_trouble is some(trouble) {
        <p class="trouble alert danger" role="alert">{trouble}</p>
      }
      <drafting.Field
        key={@field.key}
        aria-label="Catalog text"
        aria-describedby="catalog-keys"
        autofocus={@field.autofocus}
        on.input={@file_trouble = none}
        on.keydown={
          // The field keeps Tab until Escape is pressed, so it takes a second to close the dialog.
          if event.key == "Escape" and not @follows_escape { event.prevent_default() }
          @follows_escape = event.key == "Escape"
        }
      />
      <Findings reading={@reading}/>
      <footer class="row">
        <small id="catalog-keys" class="muted wide-only">
          "Tab indents. Escape and then Tab moves on."
        </small>
        <button class="end" on.click={drafting.finish()}>"Cancel"</button>
        <button class="primary" disabled={@reading is :refused(_)} on.click={accept()}>
          "Use it"
        </button>
      </footer>
      <Reference/>
    </div>
  </dialog.Dialog>
}

view Findings(reading: Reading) {
  match reading {
    :accepted(read) => <p class="counts success" role="status">{counts(read)}</p>
    :refused(mistakes) => {
      <p class="counts danger" role="status">
        "It has {mistakes.size.with_noun("mistake", "mistakes")}."
      </p>
      <ul class="mistakes" aria-label="Mistakes" tabindex="0">
        for at, mistake in mistakes key at row_height 22 { <li>{mistake.sentence()}</li> }
      </ul>
    }
  }
}

fn counts(read: Catalog) -> Text {
  families = read.families.size.with_noun("family", "families")
  components = read.components.size.with_noun("component", "components")
  "It has {families}, {components} and {read.variants.size.with_noun("combination", "combinations")}."
}
