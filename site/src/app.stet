import icons { Icon }
import widgets/dialog
import widgets/tabs
import widgets/toasts
import widgets/tooltips
import ./state/address
import ./state/drafting
import ./state/inspection
import ./state/search
import ./state/source
import ./views/catalog_dialog { CatalogDialog }
import ./views/editor { Editor }
import ./views/families { Families }
import ./views/filters { Filters }
import ./views/inspector { Inspector }
import ./views/notices { Notices }
import ./views/results { Results }
import ./views/tray { Tray }
import ./views/verdict { Verdict }
import ./views/wording

// Her catalog is only forgotten once she has said so, and nothing else writes to the storage.
claim before source.forget() { dialog.confirm returned true }
claim never uses Storage.set except [source.use, source.forget]

table Screen | label: Str {
  matches    | "Matches"
  catalog    | "Catalog"
}

view Page() {
  var screen = Screen.matches

  <div class="app">
    <header class="bar">
      <h1>"Find the Existing Button"</h1>
      <tabs.Tabs
        id="screens"
        aria-label="Screens"
        items={Screen.all}
        selected={@screen}
        on.select={@screen = value}
      >
        view label(tab) { {tab.label} }
      </tabs.Tabs>
      <p class="muted">{wording.tagline(search.families.size)}</p>
      <button class="ghost small" aria-label="Copy link" on.click={address.copy_link()}>
        <Icon name={icons.link}/><span class="wide-only">"Copy link"</span>
      </button>
    </header>
    <Editor/>
    <main class="main">
      <tabs.Panel id="screens" class="content" key={@screen}>
        <Notices/>
        match @screen {
          :matches => { <Verdict/><Filters/><Results/> }
          :catalog => <Families/>
        }
      </tabs.Panel>
      <Tray/>
    </main>
    if inspection.inspected is some(variant) { <Inspector variant={variant}/> }
    if drafting.is_open { <CatalogDialog/> }
    <dialog.ConfirmDialog/>
    <toasts.ToastList/>
    <tooltips.Tooltips/>
  </div>
}
