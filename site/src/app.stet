import icons { Icon }
import widgets/toasts
import ./atlas/atlas { Atlas }
import ./atlas/tools { Tools }
import ./game
import ./help { Help }
import ./ledger { Ledger, Progress }
import ./notebook { Notebook }
import ./review/outcome { Outcome }
import ./review/replay
import ./review/review { Review }
import ./road { Road }
import ./scenery/rows { Tiles }

// Nothing else saves, so no handler can get around the claims about the journal.
claim never uses Storage.set except [game.play, game.next_morning]

// The review takes her back to where she first saw each clue.
live stop = if game.day.is_over {
  game.first_seen(replay.current.clue)
} else {
  game.stops[game.stops.size - 1]
}

// The day and the review share one atlas, so the guess doesn't draw the map afresh.
live overlay = if game.day.is_over { outcome.overlay } else { tools.overlay }

view Page() {
  <div class="desk light" on.keydown={help.handle_key(event)}>
    <Masthead/>
    <main>
      <div class="outdoors">
        <Road stop={@stop}/>
        if game.day.is_over { <Review/> } else { <Notebook/> }
      </div>
      <Atlas overlay={@overlay}>
        if game.day.is_over { <Outcome/> } else { <Tools/> }
      </Atlas>
    </main>
    <Ledger/>
    <toasts.ToastList/>
    <Tiles/>
  </div>
}

view Masthead() {
  var shows_help = false

  <header class="masthead">
    <h1>"Somewhere in the Provinces"</h1>
    <Progress/>
    <div class="errands">
      <button class="ghost" on.click={@shows_help = true}>
        <Icon name={icons.book_open}/>"How to play"
      </button>
      <button class="ghost" on.click={ledger.copy_link()}><Icon name={icons.link}/>"Share"</button>
      <button class="ghost" on.click={game.visit_new_country()}>
        <Icon name={icons.map}/>"New country"
      </button>
    </div>
  </header>
  if @shows_help { <Help on.close={@shows_help = false}/> }
}
