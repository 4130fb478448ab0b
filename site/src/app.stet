import ./atlas/atlas { Atlas }
import ./scenery/rows { Tiles }

view Page() {
  <div class="desk light">
    <header class="masthead">
      <h1>"Somewhere in the Provinces"</h1>
    </header>
    <main>
      <div class="outdoors"></div>
      <Atlas/>
    </main>
    <Tiles/>
  </div>
}
