// The atlas in the review: the current clue, the answer, and the way on.
import ../atlas/overlay { Overlay }
import ../game
import ../ledger
import ../unbroken { Unbroken }
import ../wording { sight_label, whereabouts }
import ./findings { effect_of_clue }
import ./replay

pub live overlay = Overlay {
  page: replay.current.clue.offset,
  page_label: "Clue from",
  highlighted: [replay.current.clue.sight],
  checked_plates: [],
  unfaded: replay.current.remaining,
  crossed: replay.ruled_out,
  outline_from: game.start.home,
  can_be_marked: false,
  shows_answer: true,
}

// This goes under the map, and says what the map is showing.
pub view Outcome() {
  live clue = replay.current.clue
  live home = game.country.name_of(game.start.home)

  <p class="tally" role="status">
    <b><Unbroken text="{whereabouts(@clue.offset)}: {sight_label(@clue.sight).lower_ascii()}."/></b>
    " "
    {effect_of_clue(game.country, replay.left_before(replay.position), replay.current.remaining)}
  </p>
  <footer>
    <p class="verdict" tabindex="-1" autofocus>
      <strong>
        match game.day.verdict(game.start.home) {
          :found => "Yes! She woke in {@home}."
          :next_door => "Next door! She woke in {@home}."
          :lost => "No, she woke in {@home}."
        }
      </strong>
      " {game.day.points(game.start.home)} points"
    </p>
    <GoOn/>
  </footer>
}

// This appears where the button for guessing was, so it waits out the rest of a double click.
view GoOn() {
  var is_ready = false

  task get_ready {
    restart on game.stage

    @is_ready = false
    await sleep(700ms)
    @is_ready = true
  }

  if game.morning + 1 < game.starts.size {
    <button
      class="primary"
      disabled={not @is_ready}
      on.click={
        game.next_morning()
        Window.scroll_into_view("road")
      }
    >
      "Next morning"
    </button>
  } else {
    <button class="primary" disabled={not @is_ready} on.click={ledger.open()}>
      "See the tour"
    </button>
  }
}
