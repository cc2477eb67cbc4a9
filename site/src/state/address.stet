// Keeps the sample and the pins in the address, so that a reload or a shared link has them.
import router
import widgets/toasts
import ../rules/link
import ./sample { Sample }
import ./tray

// Browsers limit how often the address may change, so it waits for a slider to rest.
const delay = 300ms

var is_restored = false

task restore {
  if router.query("look") is some(written) {
    if link.read(written) is some(look) {
      sample.restore(Sample { look, label: router.query("label") else "" })
    } else {
      toasts.show("That link is damaged, so this is the first sample.", kind: :warning)
    }
  }

  tray.restore((router.query("pins") else "").split('~').list().map(id => Text(id)))
  @is_restored = true
}

task follow {
  run while @is_restored
  restart on sample.current, tray.pinned_ids

  await sleep(delay)
  is_untouched = sample.current == sample.first and tray.pinned_ids.is_empty()
  if not is_untouched or router.query("look") is not none { update() }
}

fn update() {
  pins = tray.pinned_ids.join("~")
  router.replace("?look={link.write(sample.look)}&label={sample.current.label}&pins={pins}")
}

pub action copy_link() {
  skip if running

  update()
  if await Clipboard.write(Window.address()) {
    toasts.show("The link is copied. It has your sample and your pins.", kind: :success)
  } else {
    toasts.show("This browser wouldn't copy it, but the link is in the address bar.", kind: :error)
  }
}
