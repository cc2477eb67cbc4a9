// Keeps the sample, the search and the pins in the address, for a reload or a shared link.
import browser
import router
import widgets/toasts
import ../rules/links/fingerprint
import ../rules/links/link { Link, Parameter, Query }
import ./sample { Sample }
import ./search
import ./source
import ./tray

// Browsers limit how often the address may change, so it waits for a slider to rest.
const delay = 300ms

const first_visit = Link {
  look: sample.first.look,
  label: sample.first.label,
  turned_off: [],
  weighting: search.first_weighting,
  pinned_ids: [],
  home: none,
}

var is_restored = false

live current = Link {
  look: sample.look,
  label: sample.current.label,
  turned_off: search.turned_off_in_order,
  weighting: search.weighting,
  pinned_ids: tray.pinned_ids,
  home: search.home,
}

// It's slow for a long catalog, so it's kept out of `current`, and only worked out for a link.
live catalog_code = fingerprint.of(source.current)

task restore {
  if given_query() is some(query) { open(query) }
  @is_restored = true
}

// It's none if the address isn't a link.
fn given_query() -> Query? {
  var query = Query()
  for parameter in Parameter.all {
    if router.query(parameter.name) is some(value) { query[parameter] = value }
  }

  if query.is_empty() { none } else { query }
}

fn open(query: Query) {
  if link.is_damaged(query) {
    toasts.show("That link is damaged, so this is the first sample.", kind: :warning)
  }

  if link.catalog_code_in(query) != @catalog_code {
    toasts.show("This link was made with another catalog.", kind: :warning)
  }

  Link { look, label, turned_off, weighting, pinned_ids, home } = link.read(query, first_visit)
  sample.restore(Sample { look, label })
  search.restore(turned_off, home, weighting)
  tray.restore(pinned_ids)
}

task follow {
  run while @is_restored
  restart on @current

  await sleep(delay)
  catch_up()
}

// The address stays bare until there's something to keep in it.
pub fn catch_up() {
  if @current != first_visit or given_query() is not none { update() }
}

fn update() { router.replace(link.write(@current, @catalog_code)) }

pub action copy_link() {
  skip if running

  update()

  // It isn't `location.href`, which falls behind after many quick changes.
  if await Clipboard.write("{window.origin}{Window.address()}") {
    toasts.show("The link is copied. It has your sample, search and pins.", kind: :success)
  } else {
    toasts.show("This browser wouldn't copy it, but the link is in the address bar.", kind: :error)
  }
}
