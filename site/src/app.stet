import widgets/toasts
import widgets/tooltips
import ./state/inspection
import ./views/editor { Editor }
import ./views/filters { Filters }
import ./views/inspector { Inspector }
import ./views/results { Results }
import ./views/tray { Tray }
import ./views/verdict { Verdict }

view Page() {
  <div class="app">
    <header class="bar"><h1>"Find the Existing Button"</h1></header>
    <Editor/>
    <main class="main">
      <div class="content"><Verdict/><Filters/><Results/></div>
      <Tray/>
    </main>
    if inspection.inspected is some(variant) { <Inspector variant={variant}/> }
    <toasts.ToastList/>
    <tooltips.Tooltips/>
  </div>
}
