import widgets/toasts
import widgets/tooltips
import ./views/editor { Editor }
import ./views/filters { Filters }
import ./views/results { Results }
import ./views/tray { Tray }
import ./views/verdict { Verdict }

view Page() {
  <div class="app">
    <header class="bar"><h1>"Find the Existing Button"</h1></header>
    <Editor/>
    <main class="main">
      <div class="content"><Verdict/><Filters/><Results/></div>
      <Tray/>
    </main>
    <toasts.ToastList/>
    <tooltips.Tooltips/>
  </div>
}
