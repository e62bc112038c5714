import ./stage { Stage }

view Page() {
  <main class="dark">
    <header><h1>"Make the Waves Meet"</h1></header>
    <div class="stage"><Stage/></div>
  </main>
}
