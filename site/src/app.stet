import ./atlas/atlas { Atlas }

view Page() {
  <div class="desk light">
    <header class="masthead">
      <h1>"Somewhere in the Provinces"</h1>
    </header>
    <main>
      <div class="outdoors"></div>
      <Atlas/>
    </main>
  </div>
}
