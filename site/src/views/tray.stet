// The tray, which sets the finalists beside the sample in every state.
import fields
import icons { Icon }
import extra/data_table
import widgets/toasts
import ../rules/components/variant { Variant }
import ../rules/looks/property { State }
import ../rules/overriding/code
import ../rules/overriding/overrides
import ../state/sample
import ../state/tray
import ./names { Badges, VariantName }
import ./pin { PinButton }
import ./specimen { Specimen }
import ./values { OverrideList }

pub view Tray() {
  var is_overridden = false

  <section class="tray" class.open={tray.is_open} aria-label="Tray">
    <header>
      <h2>"Finalists"</h2>
      <p class="muted">
        if tray.pinned_ids.is_empty() {
          "The top results, until you pin your own"
        } else {
          "{tray.pinned_ids.size} of {tray.capacity} pinned "
          <button class="link" on.click={tray.unpin_all()}>"Unpin all"</button>
        }
      </p>
      if tray.is_open {
        <label>
          <input type="checkbox" role="switch" checked={edit @is_overridden}/>"Apply the overrides"
        </label>
      } else {
        <Thumbnails/>
      }
      <button class="primary" aria-expanded={tray.is_open} on.click={tray.toggle_open()}>
        <Icon name={if tray.is_open { icons.chevron_down } else { icons.chevron_up }}/>
        if tray.is_open { "Close tray" } else { "Compare states" }
      </button>
    </header>
    if tray.is_open { <Comparison is_overridden={@is_overridden}/> }
  </section>
}

view Thumbnails() {
  <div class="thumbnails">
    for variant in tray.finalists key variant.id {
      <span class="artboard" data-tip={variant.title()}>
        <span><Specimen look={variant.look}/></span>
      </span>
    }
  </div>
}

// The last line has no state, and lists the overrides.
data Line { title: Text, state: State? }
Line is fields.Fields

const lines: List<Line> = State.all.map(state => Line { title: state.label, state })
  + [Line { title: "Overrides", state: none }]

// An id alone could be "title" or "sample".
fn field_of(variant: Variant) -> Text { "finalist-{variant.id}" }

fn finalist(field: Str) -> Variant? { tray.finalists.first_where(it => field_of(it) == field) }

view Comparison(is_overridden: Bool) {
  live columns = [
    data_table.column("title", "State", sortable: false),
    data_table.column("sample", "Your sample", has_data: false),
  ] + tray.finalists.map(it => data_table.column(field_of(it), it.title(), has_data: false))
  live table = data_table.table(lines, line => line.title, @columns)

  <data_table.Table
    table={@table}
    label="Finalists in each state"
    class="comparison pin-first"
    cards={false}
  >
    view header(index, column) {
      if finalist(column.field) is some(variant) {
        <th scope="col"><Heading variant={variant}/></th>
      } else {
        <data_table.Header table={@table} index={index} column={column}/>
      }
    }
    view cell(line, field) {
      match (finalist(field), line.state) {
        (some(variant), some(state)) => <FinalistInState
          variant={variant}
          state={state}
          is_overridden={is_overridden}
        />
        (some(variant), none) => <Needs variant={variant}/>
        (none, _) if field == "title" => "{line.title}"
        (none, some(state)) => <div class="artboard wanted">
          <Specimen look={sample.look} state={state}/>
        </div>
        (none, none) => {}
      }
    }
  </data_table.Table>
}

view Heading(variant: Variant) {
  <div class="heading">
    <div>
      <VariantName variant={variant}/>
      <div class="badges"><Badges component={variant.component.value}/></div>
    </div>
    <PinButton variant={variant}/>
  </div>
}

view FinalistInState(variant: Variant, state: State, is_overridden: Bool) {
  needed = overrides.needed(variant.look, sample.look)
  look = if is_overridden { overrides.applied(variant.look, needed) } else { variant.look }

  <div class="artboard finalist"><Specimen look={look} state={state}/></div>
}

view Needs(variant: Variant) {
  needed = overrides.needed(variant.look, sample.look)

  <div class="needs">
    <OverrideList overrides={needed}/>
    if not needed.is_empty() {
      <button
        class="small"
        aria-label="Copy CSS for {variant.title()}"
        on.click={copy_css(code.stylesheet(needed, sample.look))}
      >
        <Icon name={icons.clipboard}/>"Copy CSS"
      </button>
    }
  </div>
}

action copy_css(css: Text) {
  queue if running

  if await Clipboard.write(css) {
    toasts.show("The CSS is copied.", kind: :success)
  } else {
    toasts.show("This browser wouldn't copy the CSS.", kind: :error)
  }
}
