import widgets/toasts
import widgets/tooltips
import ./views/editor { Editor }
import ./views/results { Results }

view Page() {
  <div class="app">
    <header class="bar"><h1>"Find the Existing Button"</h1></header>
    <Editor/>
    <main class="main"><div class="content"><Results/></div></main>
    <toasts.ToastList/>
    <tooltips.Tooltips/>
  </div>
}
