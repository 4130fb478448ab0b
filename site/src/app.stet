import ./atlas/atlas { Atlas }
import ./game
import ./notebook { Notebook }
import ./road { Road }
import ./scenery/rows { Tiles }

view Page() {
  <div class="desk light">
    <header class="masthead">
      <h1>"Somewhere in the Provinces"</h1>
    </header>
    <main>
      <div class="outdoors"><Road mile={game.scenes.size - 1}/><Notebook/></div>
      <Atlas/>
    </main>
    <Tiles/>
  </div>
}
