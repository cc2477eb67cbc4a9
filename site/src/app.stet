import ./views/results { Results }

view Page() {
  <div class="app">
    <header class="bar"><h1>"Find the Existing Button"</h1></header>
    <main class="main"><div class="content"><Results/></div></main>
  </div>
}
