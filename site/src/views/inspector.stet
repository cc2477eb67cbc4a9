// One variant's details: how it compares, its options, its lookalikes and the code to use it.
import icons { Icon }
import extra/code_view
import widgets/dialog
import widgets/tabs
import ../rules/components/variant { Variant }
import ../rules/overriding/code
import ../rules/overriding/overrides
import ../state/inspection
import ../state/sample { Sample }
import ./names { Badges, VariantName }
import ./option_picker { OptionPicker }
import ./origins { Origins }
import ./pin { PinButton }
import ./specimen { Specimen }
import ./values { OverrideList }

table Topic | label: Str {
  usage     | "Overrides and code"
  origins   | "Where its styles come from"
}

pub view Inspector(variant: Variant) {
  var topic = Topic.usage

  fn adopt() {
    sample.start_from(Sample { ..sample.current, look: variant.look })
    inspection.close()
  }

  component = variant.component.value

  <dialog.Sheet side={:right} class="inspector" aria-label="Details" on.close={inspection.close()}>
    <div class="body">
      <header>
        <h2><VariantName variant={variant}/></h2>
        <PinButton variant={variant}/>
        <button class="ghost icon" aria-label="Close" autofocus on.click={inspection.close()}>
          <Icon name={icons.x}/>
        </button>
      </header>
      <p class="about">
        <Badges component={component}/>
        <span>
          {component.about}
          if not component.ancestors.is_empty() {
            " It inherits from {component.ancestors.join(", then ")}."
          }
        </span>
      </p>
      <SideBySide variant={variant}/>
      <section>
        <div class="title">
          <h3>"Options"</h3>
          <button class="small" on.click={adopt()}>"Make this the sample"</button>
        </div>
        <OptionPicker variant={variant}/>
      </section>
      <Lookalikes variant={variant}/>
      <tabs.Tabs
        id="topics"
        class="topics"
        aria-label="Topics"
        items={Topic.all}
        selected={@topic}
        on.select={@topic = value}
      >
        view label(tab) { {tab.label} }
      </tabs.Tabs>
      <tabs.Panel id="topics" class="topic">
        match @topic {
          :usage => <Usage variant={variant}/>
          :origins => <Origins variant={variant}/>
        }
      </tabs.Panel>
    </div>
  </dialog.Sheet>
}

view SideBySide(variant: Variant) {
  <div class="figures">
    <figure>
      <div class="artboard"><Specimen look={sample.look}/></div>
      <figcaption>"Wanted"</figcaption>
    </figure>
    <figure>
      <div class="artboard"><Specimen look={variant.look}/></div>
      <figcaption>"Existing"</figcaption>
    </figure>
    <figure>
      <div class="overlay">
        <div><Specimen look={sample.look}/></div>
        <div><Specimen look={variant.look}/></div>
      </div>
      <figcaption>"Only the differences light up"</figcaption>
    </figure>
  </div>
}

view Lookalikes(variant: Variant) {
  lookalikes = inspection.lookalikes(variant)

  <section>
    <h3>
      if lookalikes.size > 1 { "These look the same at rest" } else { "Nothing else looks like it" }
    </h3>
    <ol class="lookalikes">
      for place, other in lookalikes key place row_height 33 {
        count = overrides.needed(other.look, sample.look).size
        <li>
          <button
            class="plain"
            aria-label="Show {other.title()}"
            aria-current={other.id == variant.id}
            on.click={inspection.open(other)}
          >
            <VariantName variant={other}/>
            <Badges component={other.component.value}/>
            <span class="counts muted">
              "{other.uses.with_noun("use", "uses")} · {count.with_noun("override", "overrides")}"
            </span>
          </button>
        </li>
      }
    </ol>
  </section>
}

view Usage(variant: Variant) {
  needed = overrides.needed(variant.look, sample.look)

  <section>
    if variant.is_retired() {
      <p class="alert warning">
        "{variant.component.name} is retired, so new code shouldn't use it."
      </p>
    }
    <div class="needed"><OverrideList overrides={needed}/></div>
    <code_view.Code
      text={code.tag(variant, sample.label, sample.look)}
      language="html"
      title="Markup"
      line_numbers={false}
      wrap
    />
    if not needed.is_empty() {
      <code_view.Code
        text={code.stylesheet(needed, sample.look)}
        language="css"
        title="CSS"
        line_numbers={false}
      />
    }
  </section>
}
