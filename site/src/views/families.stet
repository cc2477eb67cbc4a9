// The whole catalog, a family at a time, with every variant of each component.
import ../rules/components/component { Component }
import ../rules/words { first_few, shortened }
import ../state/drafting
import ../state/inspection
import ../state/search
import ../state/source
import ../state/switching
import ./specimen { Specimen }

// The details have them all.
const max_ancestors_shown = 8

pub view Families() {
  live members = source.current.components.group_by(component => component.family.place)

  <div class="source row">
    <p class="muted">
      if source.own is :in_use(_) {
        "This is your own catalog."
      } else {
        "This catalog is made up. You can search your own."
      }
    </p>
    if source.own is not :absent {
      <button class="ghost" on.click={switching.go_back()}>"Back to the made-up catalog"</button>
    }
    <button on.click={drafting.open()}>"Edit catalog"</button>
  </div>
  for family in search.families {
    <section class="family">
      <header><h2>{family.name}</h2><p class="muted">{family.purpose}</p></header>
      if @members.get(family.place) is some(components) {
        for component in components key component.name { <Entry component={component.value}/> }
      } else {
        <p class="muted">"This family offers no components."</p>
      }
    </section>
  }
}

view Entry(component: Component) {
  variants = search.variants.filter(variant => variant.component.name == component.name)
  possible = component.options.combinations().size.with_noun("combination", "combinations")
  uses = variants.sum(variant => variant.uses).with_noun("use", "uses")

  <article class="entry">
    <div class="about">
      <h3>
        {shortened(component.name)}
        if component.status == :retired { " " <span class="badge warning">"Retired"</span> }
      </h3>
      if not component.ancestors.is_empty() {
        <p class="lineage">
          "extends {first_few(component.ancestors, max_ancestors_shown).join(" › ")}"
        </p>
      }
      if not component.about.is_empty() { <p>{component.about}</p> }
      <p class="counts muted">"{variants.size.with_commas()} of {possible} permitted, {uses}"</p>
    </div>
    <div class="artboard wall">
      for place, variant in variants key place {
        <button
          class="plain"
          aria-label="Details of {variant.title()}"
          data-tip={if variant.summary().is_empty() { variant.title() } else { variant.summary() }}
          on.click={inspection.open(variant)}
        >
          <Specimen look={variant.look} label={shortened(component.name)}/>
        </button>
      }
    </div>
  </article>
}
