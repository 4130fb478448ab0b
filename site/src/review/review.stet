// After the guess: how each thing that she saw narrowed the map.
import ../backdrop { Backdrop }
import ../clue_sketch { ClueSketch }
import ../game
import ../rules/clues { Deduction }
import ../unbroken { Unbroken }
import ../wording { sight_label, whereabouts }
import ./findings { blame, judgment }
import ./replay
import ./ticks { MarkedTicks }

pub view Review() {
  <section class="review sheet" aria-label="Review">
    <h2>"How each clue narrowed the map"</h2>
    // These come before the cards, which can run far down the page.
    <p class="judgment">
      {judgment(game.day, game.country, game.start, replay.deductions, replay.deciding_mile)}
    </p>
    if blame(game.day, game.country, game.start.home) is some(words) {
      <p class="blame"><Unbroken text={words}/></p>
    }
    <ol>
      for index, deduction in replay.deductions key index {
        <li><ClueCard index={index} deduction={deduction}/></li>
      }
    </ol>
    <MarkedTicks/>
  </section>
}

view ClueCard(index: Size, deduction: Deduction) {
  live clue = deduction.clue
  live before = replay.left_before(index).size
  live after = deduction.remaining.size
  live all = game.country.districts.size

  <button
    class="clue plain"
    aria-pressed={index == replay.position}
    on.click={replay.pause_at(index)}
  >
    <ClueSketch clue={@clue}/>
    <span class="what"><Unbroken text="{index + 1}. {sight_label(@clue.sight)}"/></span>
    <small>{whereabouts(@clue.offset)}</small>
    <svg class="bar" viewBox="0 0 {@all} 3" aria-hidden="true">
      <Backdrop color="#eee5cf"/>
      <rect class="before" width={@before} height="3"/>
      <rect class="after" width={@after} height="3"/>
    </svg>
    <b class="count">"{@before} → {@after}"</b>
  </button>
}
