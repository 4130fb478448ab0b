import icons { Icon }
import widgets/toasts
import ./atlas/atlas { Atlas }
import ./game
import ./ledger { Ledger, Progress }
import ./notebook { Notebook }
import ./review/replay
import ./review/review { Review }
import ./road { Road }
import ./scenery/rows { Tiles }

// The review takes her back to where she first saw each clue.
live mile = if game.day.is_over {
  game.first_seen(replay.current.clue)
} else {
  game.scenes.size - 1
}

view Page() {
  <div class="desk light">
    <header class="masthead">
      <h1>"Somewhere in the Provinces"</h1>
      <Progress/>
      <div class="errands">
        <button class="ghost" on.click={ledger.copy_link()}>
          <Icon name={icons.link}/>"Share"
        </button>
        <button class="ghost" on.click={game.visit_new_country()}>
          <Icon name={icons.map}/>"New country"
        </button>
      </div>
    </header>
    <main>
      <div class="outdoors">
        <Road mile={@mile}/>
        if game.day.is_over { <Review/> } else { <Notebook/> }
      </div>
      <Atlas/>
    </main>
    <Ledger/>
    <toasts.ToastList/>
    <Tiles/>
  </div>
}
