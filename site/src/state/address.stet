// Keeps the sample, the search and the pins in the address, for a reload or a shared link.
import router
import widgets/toasts
import ../rules/link
import ./sample { Sample }
import ./search
import ./tray

// Browsers limit how often the address may change, so it waits for a slider to rest.
const delay = 300ms

var is_restored = false

task restore {
  if router.query("look") is some(written) {
    if link.read(written) is some(look) {
      sample.restore(Sample { look, label: router.query("label") else "" })
    } else {
      toasts.show("That link is damaged, so this is the first sample.", kind: :warning)
    }
  }

  search.restore(listed("without"), router.query("use") else "")
  tray.restore(listed("pins"))
  @is_restored = true
}

fn listed(name: Str) -> List<Text> {
  (router.query(name) else "").split('~').list().map(item => Text(item))
}

task follow {
  run while @is_restored
  restart on sample.current, search.left_out, search.weighting, tray.pinned_ids

  await sleep(delay)
  is_untouched = sample.current == sample.first
    and search.left_out.is_empty()
    and search.weighting == search.first_weighting
    and tray.pinned_ids.is_empty()
  if not is_untouched or router.query("look") is not none { update() }
}

fn update() {
  (look, label) = (link.write(sample.look), sample.current.label)
  (without, use) =
    (search.left_out.map(family => family.name.lower_ascii()).join("~"), search.weighting.name)
  pins = tray.pinned_ids.join("~")
  router.replace("?look={look}&label={label}&without={without}&use={use}&pins={pins}")
}

pub action copy_link() {
  skip if running

  update()
  if await Clipboard.write(Window.address()) {
    toasts.show("The link is copied. It has your sample, search and pins.", kind: :success)
  } else {
    toasts.show("This browser wouldn't copy it, but the link is in the address bar.", kind: :error)
  }
}
