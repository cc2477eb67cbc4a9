// The panel in which the sample is adjusted.
import icons { Icon }
import widgets/tabs
import ../catalog/designs { Design }
import ../rules/looks/adjusting
import ../rules/looks/paint
import ../rules/looks/property { Property, State }
import ../state/sample
import ./controls { Control }
import ./paste { PasteDialog }
import ./specimen { Specimen }

table Section | label: Str {
  rest        | "At rest"
  states      | "Other states"
}

pub view Editor() {
  var section = Section.rest
  var is_pasting = false

  <aside class="editor" aria-label="Your sample">
    <header>
      <h2>"Your sample"</h2>
      <button class="ghost small" on.click={@is_pasting = true}>"Paste CSS"</button>
      <button
        class="ghost icon small"
        aria-label="Undo"
        data-tip="Undo"
        disabled={not sample.history.can_undo()}
        on.click={sample.step_back()}
      >
        <Icon name={icons.undo_2}/>
      </button>
      <button
        class="ghost icon small"
        aria-label="Redo"
        data-tip="Redo"
        disabled={not sample.history.can_redo()}
        on.click={sample.step_forward()}
      >
        <Icon name={icons.redo_2}/>
      </button>
    </header>
    <Stage section={@section}/>
    <Designs/>
    <tabs.Tabs
      id="sections"
      class="sections"
      aria-label="Properties"
      items={Section.all}
      selected={@section}
      on.select={@section = value}
    >
      view label(tab) { {tab.label} }
    </tabs.Tabs>
    <tabs.Panel id="sections" class="controls">
      match @section {
        :rest => <RestControls/>
        :states => <StateControls/>
      }
    </tabs.Panel>
  </aside>
  if @is_pasting { <PasteDialog on.close={@is_pasting = false}/> }
}

view Stage(section: Section) {
  <div class="artboard stage" class.states={section == :states}>
    for state in State.all if (state == :rest) == (section == :rest) {
      <figure>
        <Specimen look={sample.look} state={state}/>
        if state != :rest { <figcaption>{state.label}</figcaption> }
      </figure>
    }
  </div>
}

view Designs() {
  <div class="designs" role="group" aria-label="Designs to start from">
    <span class="muted">"Try"</span>
    for design in Design.all {
      <button
        class="small"
        aria-pressed={sample.current == sample.of(design)}
        on.click={sample.start_from(sample.of(design))}
      >
        {design.title}
      </button>
    }
  </div>
}

view RestControls() {
  <label class="label">
    <span>"Label"</span>
    <input
      maxlength={sample.max_label_length}
      value={sample.current.label}
      on.input={sample.set_label(value)}
    />
  </label>
  for property in Property.all if property.state == :rest { <Control property={property}/> }
}

view StateControls() {
  for state in State.all if state != :rest {
    <h3>{state.label}</h3>
    for property in Property.all if property.state == state { <Control property={property}/> }
    if state == :hovered { <HoverHint/> }
  }
}

view HoverHint() {
  <p class="hint">
    if adjusting.hover_follows_fill(sample.look) {
      "It follows the fill until you pick another."
    } else {
      <button
        class="link"
        on.click={sample.adjust(:hover_fill, :color(paint.hover_shade(sample.look.fill)))}
      >
        "Follow the fill"
      </button>
    }
  </p>
}
