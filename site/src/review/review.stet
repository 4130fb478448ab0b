// After the guess: how each thing that she saw narrowed the map.
import ../backdrop { Backdrop }
import ../game
import ../ledger
import ../rules/clues { Deduction }
import ../scenery/sketch { Sketch }
import ../unbroken { Unbroken }
import ../wording { sight_label, whereabouts }
import ./findings { blame, effect_of_clue, judgment, never_saw, seen_enough, shortest_way }
import ./replay
import ./ticks { MarkedTicks }

pub view Review() {
  live missed = game.day.missed_miles(game.start.telling_walk, game.country, game.start.home)

  <section class="review sheet" aria-label="Review">
    <h2>"How each clue narrowed the map"</h2>
    // These come before the cards, which can run far down the page.
    if game.day.pin is some(pin) {
      <p class="judgment">
        "{judgment(game.country, replay.deductions, pin)} "
        if replay.decider is some(index) {
          "{seen_enough(game.first_seen(replay.deductions[index].clue))} "
        }
        {shortest_way(game.start.telling_walk)}
        if never_saw(@missed) is some(words) { " {words}" }
      </p>
    }
    if blame(game.day, game.country, game.start.home) is some(words) {
      <p class="blame"><Unbroken text={words}/></p>
    }
    <ol>
      for index, deduction in replay.deductions key index {
        <li><ClueCard index={index} deduction={deduction}/></li>
      }
    </ol>
    <MarkedTicks/>
  </section>
}

view ClueCard(index: Size, deduction: Deduction) {
  live clue = deduction.clue
  live before = replay.left_before(index).size
  live after = deduction.remaining.size
  live all = game.country.districts.size

  <button
    class="clue plain"
    aria-pressed={index == replay.position}
    on.click={replay.pause_at(index)}
  >
    <Sketch sight={@clue.sight} village_stem={game.scenes[game.first_seen(@clue)].village_stem}/>
    <span class="what"><Unbroken text="{index + 1}. {sight_label(@clue.sight)}"/></span>
    <small>{whereabouts(@clue.offset)}</small>
    <svg class="bar" viewBox="0 0 {@all} 3" aria-hidden="true">
      <Backdrop color="#eee5cf"/>
      <rect class="before" width={@before} height="3"/>
      <rect class="after" width={@after} height="3"/>
    </svg>
    <b class="count">"{@before} → {@after}"</b>
  </button>
}

// This goes under the map, and says what the map is showing.
pub view Outcome() {
  live clue = replay.current.clue
  live home = game.country.name_of(game.start.home)

  <p class="tally" role="status">
    <b><Unbroken text="{whereabouts(@clue.offset)}: {sight_label(@clue.sight).lower_ascii()}."/></b>
    " "
    {effect_of_clue(game.country, replay.left_before(replay.position), replay.current.remaining)}
  </p>
  <footer>
    <p class="verdict" tabindex="-1" autofocus>
      <strong>
        match game.day.verdict(game.start.home) {
          :found => "Yes! She woke in {@home}."
          :next_door => "Next door! She woke in {@home}."
          :lost => "No, she woke in {@home}."
        }
      </strong>
      " {game.day.points(game.start.home)} points"
    </p>
    <GoOn/>
  </footer>
}

// This appears where the button for guessing was, so it waits out the rest of a double click.
view GoOn() {
  var is_ready = false

  task get_ready {
    restart on game.stage

    @is_ready = false
    await sleep(700ms)
    @is_ready = true
  }

  if game.morning + 1 < game.starts.size {
    <button
      class="primary"
      disabled={not @is_ready}
      on.click={
        game.next_morning()
        Window.scroll_into_view("road")
      }
    >
      "Next morning"
    </button>
  } else {
    <button class="primary" disabled={not @is_ready} on.click={ledger.open()}>
      "See the tour"
    </button>
  }
}
