// The ranked results, with a card for each appearance.
import ../rules/matching/appearance
import ../rules/matching/difference
import ../rules/matching/ranking { Fold }
import ../state/inspection
import ../state/sample
import ../state/search
import ./names { Badges, VariantName }
import ./pin { PinButton }
import ./specimen { Specimen }

const page_size = 12

pub view Results() {
  var limit = page_size
  live shown = search.folds[..min(@limit, search.folds.size)]

  <ol class="results" aria-label="Results">
    for place, fold in @shown key fold.lead().id { <Card place={place + 1} fold={fold}/> }
  </ol>
  if @limit < search.folds.size {
    <button class="more" on.click={@limit += page_size}>"Show more"</button>
  }
}

view Card(place: Int, fold: Fold) {
  lead = fold.lead()
  twins = fold.variants.size - 1

  <li class="result" class.folded={twins > 0}>
    <div class="artboard">
      <span class="place">"{place}"</span>
      <Specimen look={lead.look}/>
    </div>
    <div class="corner"><PinButton variant={lead}/></div>
    <div class="about">
      <h3>
        <button
          class="plain"
          aria-label="Details of {lead.title()}"
          on.click={inspection.open(lead)}
        >
          <VariantName variant={lead}/>
        </button>
      </h3>
      <Difference fold={fold}/>
      <p class="facts">
        <Badges component={lead.component.value}/>
        <Uses fold={fold}/>
        if twins > 0 {
          <span class="twins">"+{twins.with_noun("lookalike", "lookalikes")}"</span>
        }
      </p>
    </div>
  </li>
}

view Difference(fold: Fold) {
  gaps = difference.gaps(fold.appearance, appearance.of(sample.look))

  <p class="difference">
    if gaps.is_empty() {
      <strong class="success">"Looks the same"</strong>
    } else {
      <strong>"{fold.difference.with_noun("point", "points")} off"</strong>
      " in {gaps.map(gap => gap.aspect.label).join(", ")}"
    }
  </p>
}

view Uses(fold: Fold) {
  if fold.lead().is_retired() {
    uses = fold.variants.sum(variant => variant.uses)
    <span class="uses" tabindex="0" data-tip="A retired button's uses don't improve its rank.">
      {uses.with_noun("old use", "old uses")}
    </span>
  } else {
    <span class="uses" tabindex="0" data-tip={why_ranked(fold.head_start(search.weighting))}>
      {fold.uses.with_noun("use", "uses")}
    </span>
  }
}

fn why_ranked(head_start: Int) -> Text {
  "Uses of supported components. They earn a head start of {head_start.with_noun("point", "points")}."
}
