// Keeps the sample, the search and the pins in the address, for a reload or a shared link.
import browser
import router
import widgets/toasts
import ../rules/links/fingerprint
import ../rules/links/link
import ./sample { Sample }
import ./search
import ./source
import ./tray

// Browsers limit how often the address may change, so it waits for a slider to rest.
const delay = 300ms

var is_restored = false

live catalog_code = fingerprint.of(source.current)
live made_up_code = fingerprint.of(source.built_in)

task restore {
  if router.query("look") is some(written) {
    if link.read(written) is some(look) {
      sample.restore(Sample { look, label: router.query("label") else "" })
    } else {
      toasts.show("That link is damaged, so this is the first sample.", kind: :warning)
    }
  }

  if is_link() and (router.query("catalog") else @made_up_code) != @catalog_code {
    toasts.show("This link was made with another catalog.", kind: :warning)
  }

  search.restore(turned_off_names(), router.query("family"), router.query("use") else "")
  tray.restore(listed("pins"))
  @is_restored = true
}

fn is_link() -> Bool {
  ["look", "label", "without", "family", "use", "pins", "catalog"].any(
    name => router.query(name) is not none
  )
}

// The made-up catalog's links are as they always were. They don't name their catalog, and have its
// families in lower case.
fn turned_off_names() -> List<Text> {
  names = listed("without")
  if router.query("catalog") is not none { return names }
  source.built_in.families.map(family => family.name).filter(name => names.has(name.lower_ascii()))
}

fn listed(name: Str) -> List<Text> {
  (router.query(name) else "").split('~').list().map(item => Text(item))
}

task follow {
  run while @is_restored
  restart on sample.current,
    search.turned_off_in_order,
    search.home,
    search.weighting,
    tray.pinned_ids

  await sleep(delay)
  catch_up()
}

pub fn catch_up() {
  is_untouched = sample.current == sample.first
    and search.turned_off_in_order.is_empty()
    and search.home is none
    and search.weighting == search.first_weighting
    and tray.pinned_ids.is_empty()
  if not is_untouched or is_link() { update() }
}

fn update() {
  (look, label) = (link.write(sample.look), sample.current.label)
  (without, use) = (search.turned_off_in_order.join("~"), search.weighting.name)
  pins = tray.pinned_ids.join("~")
  query: Href = if @catalog_code == @made_up_code {
    "?look={look}&label={label}&without={without.lower_ascii()}&use={use}&pins={pins}"
  } else {
    "?look={look}&label={label}&without={without}&use={use}&pins={pins}&catalog={@catalog_code}"
  }

  router.replace(if search.home is some(name) { "{query}&family={name}" } else { query })
}

pub action copy_link() {
  skip if running

  update()

  // It isn't `location.href`, which falls behind after many quick changes.
  if await Clipboard.write("{window.origin}{Window.address()}") {
    toasts.show("The link is copied. It has your sample, search and pins.", kind: :success)
  } else {
    toasts.show("This browser wouldn't copy it, but the link is in the address bar.", kind: :error)
  }
}
