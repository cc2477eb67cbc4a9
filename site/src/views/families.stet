// The whole catalog, a family at a time, with every variant of each component.
import ../rules/component { Component }
import ../state/drafting
import ../state/inspection
import ../state/search
import ../state/source
import ./specimen { Specimen }

pub view Families() {
  <div class="source row">
    <p class="muted">
      if source.own is none { "This catalog is made up. You can search your own." } else { "This is your own catalog." }
    </p>
    <button class="end" on.click={drafting.open()}>"Edit catalog"</button>
  </div>
  for family in search.families {
    <section class="family">
      <header><h2>{family.name}</h2><p class="muted">{family.purpose}</p></header>
      for component in source.current.components if component.family == family key component.name {
        <Entry component={component.value}/>
      }
    </section>
  }
}

view Entry(component: Component) {
  variants = search.variants.filter(variant => variant.component.name == component.name)
  uses = variants.sum(variant => variant.uses)

  <article class="entry">
    <div class="about">
      <h3>
        {component.name}
        if component.status == :retired { " " <span class="badge warning">"Retired"</span> }
      </h3>
      <p class="lineage">"extends {component.ancestors.join(" › ")}"</p>
      <p>{component.about}</p>
      <p class="counts muted">
        "{variants.size} of {component.options.combinations().size} combinations permitted, {uses} uses"
      </p>
    </div>
    <div class="artboard wall">
      for variant in variants key variant.id {
        <button
          class="plain"
          aria-label="Details of {variant.title()}"
          data-tip={variant.summary()}
          on.click={inspection.open(variant)}
        >
          <Specimen look={variant.look} label={component.name}/>
        </button>
      }
    </div>
  </article>
}
