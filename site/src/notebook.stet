// Her notebook, which fills as things come into view.
import ./atlas/bookmark
import ./backdrop { Backdrop }
import ./clue_sketch { ClueSketch }
import ./drawing { Point, line_through, point }
import ./game
import ./rules/clues { Clue, noted }
import ./rules/scenes { Spot, has_entered }
import ./unbroken { Unbroken }
import ./wording { sight_label, sight_noun, whereabouts }

pub view Notebook() {
  live clues = noted(game.scenes)

  <section class="notebook sheet" aria-label="Notebook">
    <div>
      <h2>"Her notebook"</h2>
      <div class="pages">
        for offset in game.pages key whereabouts(offset) {
          <div
            class="page"
            class.abroad={offset.distance() > 0}
            role="group"
            aria-label={whereabouts(offset)}
          >
            <h3>{whereabouts(offset)}</h3>
            <ul>
              for i, clue in @clues.filter(it => it.offset == offset) key i {
                <li><Note clue={clue}/></li>
              }
            </ul>
            if not has_entered(game.scenes, offset) {
              <p class="unentered">
                "She hasn't entered this district. Its border is named as if she stood inside it."
              </p>
            }
          </div>
        }
        if game.day.moves.is_empty() {
          if game.morning == 0 { <FirstAdvice/> } else { <LaterAdvice/> }
        }
      </div>
    </div>
    <RouteSketch/>
  </section>
}

// A sketch shows the tick that answers it, in the same way whether that's right or wrong.
view Note(clue: Clue) {
  live tick = game.day.ticks().first_where(it => it.answers(clue))

  if clue.sight is :custom(custom) {
    answer = @tick.map(it => sight_label(it.sight))
    <button
      class="note plain"
      aria-label="Look up {sight_label(clue.sight)}"
      aria-description={answer.map(label => "Ticked: {label}")}
      on.click={
        bookmark.pick_page(clue.offset)
        bookmark.turn_to(custom.topic())
        Window.scroll_into_view("atlas")
      }
    >
      <ClueSketch clue={clue}/>
      {sight_noun(clue.sight)}
      if answer is some(label) { <span class="tick"><Unbroken text={label}/></span> }
    </button>
  } else {
    <button class="note plain" aria-pressed={@tick == clue} on.click={game.play(:tick(clue))}>
      <ClueSketch clue={clue}/>
      {sight_noun(clue.sight)}
    </button>
  }
}

view FirstAdvice() {
  <ol class="advice">
    <li><b>"Walk"</b>" the roads. She sketches all that comes into view."</li>
    <li><b>"Match"</b>" her sketches to the four plates of the atlas."</li>
    <li><b>"Pin"</b>" the district where she woke."</li>
  </ol>
}

view LaterAdvice() {
  <p class="advice">
    <b>"The mornings get harder. "</b>
    "Several districts may keep the same four customs. To tell them apart, walk to a border and"
    " tick its sketch, or cross it and tick what the neighbors do."
  </p>
}

fn in_miles(spot: Spot) -> Point {
  (east, south) = spot.miles()
  point(F64(east), F64(south))
}

// Her route by dead reckoning, with a square for each district that she's been in.
view RouteSketch() {
  live route = game.route.map(in_miles)
  live here = @route[@route.size - 1]
  live middle = @here * 0.5
  live reach = 3.5 + (@route.map(at => (at - @middle).max_abs_component()).max() else 0.0)

  <figure>
    <svg
      viewBox="{@middle.x - @reach} {@middle.y - @reach} {2.0 * @reach} {2.0 * @reach}"
      aria-hidden="true"
    >
      <Backdrop color="var(--paper)"/>
      for offset in game.pages key whereabouts(offset) {
        <rect
          class.abroad={offset.distance() > 0}
          x={offset.east * 4 - 2}
          y={offset.south * 4 - 2}
          width="4"
          height="4"
        />
      }
      <path class="route" d={line_through(@route)}/>
      <circle class="woke" r="0.45"/>
      <circle class="now" cx={@here.x} cy={@here.y} r="0.32"/>
    </svg>
    <figcaption>"Her route"</figcaption>
  </figure>
}
