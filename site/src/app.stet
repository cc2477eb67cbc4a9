view Page() {
  <main class="flow"><h1>"Find the Existing Button"</h1></main>
}
