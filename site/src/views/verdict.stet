// The answer in a sentence, with the sample beside the button to use.
import ../rules/matching/advice
import ../rules/matching/ranking { Fold }
import ../rules/overriding/overrides
import ../state/inspection
import ../state/sample
import ../state/search
import ./specimen { Specimen }
import ./wording

pub view Verdict() {
  <section class="verdict" aria-label="Verdict">
    if advice.recommended(search.folds) is some(fold) {
      <Recommendation fold={fold}/>
    } else {
      <div class="words">
        <h2>"No supported button is being searched."</h2>
        if search.variants.all(variant => variant.is_retired()) {
          <p>"Every button in this catalog is retired."</p>
        } else {
          <p>{wording.turn_one_on(search.families.size)}</p>
          <button on.click={search.search_every_family()}>"Search every family"</button>
        }
      </div>
    }
  </section>
}

view Recommendation(fold: Fold) {
  lead = fold.lead()
  count = overrides.needed(lead.look, sample.look).size

  <div class="words">
    <h2 aria-live="polite">{advice.closeness(fold.difference).headline}</h2>
    <p class="advice">
      "Use {lead.component.family.name}'s "
      <button class="link" on.click={inspection.open(lead)}>{lead.title()}</button>
      if count == 0 {
        " just as it is. It matches in every state."
      } else {
        ". It matches exactly with {count.with_noun("override", "overrides")}."
      }
    </p>
    if advice.tempting(search.folds, fold) is some(closer) {
      <p class="warning">"{closer.lead().title()} looks closer, but it's retired."</p>
    }
  </div>
  <div class="artboard pair">
    <figure><figcaption>"Wanted"</figcaption><Specimen look={sample.look}/></figure>
    <figure><figcaption>"Existing"</figcaption><Specimen look={lead.look}/></figure>
  </div>
}
