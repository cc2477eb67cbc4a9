// Which families are searched, which one she works in, and how the results are ranked.
import ../rules/matching/ranking { Weighting }
import ../rules/words { shortened }
import ../state/search

pub view Filters() {
  <div class="filters">
    <div class="families" role="group" aria-label="Families to search">
      for family in search.families {
        <label data-tip={if family.purpose.is_empty() { none } else { family.purpose }}>
          <input
            type="checkbox"
            checked={not search.turned_off.has(family.name)}
            on.change={search.toggle(family)}
          />
          {family.name}
        </label>
      }
    </div>
    <div class="home">
      <label class="muted" for="home">"I work in"</label>
      <select id="home" value={search.home} on.change={search.set_home(value)}>
        <option value="">"Any family"</option>
        for family in search.families {
          <option value={family.name}>{shortened(family.name)}</option>
        }
      </select>
    </div>
    <div class="weighting">
      <span class="muted">"Existing use counts"</span>
      <div class="segmented" role="group" aria-label="Existing use counts">
        for weighting in Weighting.all {
          <button
            aria-pressed={weighting == search.weighting}
            on.click={search.set_weighting(weighting)}
          >
            {weighting.label}
          </button>
        }
      </div>
    </div>
    <p class="tally muted">
      {search.searched.size.with_noun("permitted combination folds", "permitted combinations fold")}
      " into {search.folds.size.with_noun("appearance", "appearances")}. "
      "A point of difference is about a pixel of height."
    </p>
  </div>
}
