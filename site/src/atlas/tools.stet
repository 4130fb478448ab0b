// The atlas during the day: her marks, and the tools for making them and for guessing.
import icons { Icon }
import ../game
import ../rules/customs { Topic }
import ../rules/grid { Cell }
import ./bookmark
import ./overlay { Overlay }

// What a click on the map does.
type Tool = pin | pencil

var tool = Tool.pin

live districts_left = game.day.districts_left(game.country)
live ticked = game.day.ticks().filter(it => it.offset == bookmark.page).map(it => it.sight)

pub live overlay = Overlay {
  page: bookmark.page,
  page_label: "Ticks for",
  highlighted: @ticked,
  checked_plates: Topic.all.filter(plate => has_tick(plate)),
  unfaded: @districts_left,
  crossed: game.day.crossed_out,
  outline_from: game.day.pin,
  can_be_marked: true,
  shows_answer: false,
}

task start_with_the_pin {
  restart on game.number, game.morning

  @tool = :pin
}

fn has_tick(plate: Topic) -> Bool {
  @ticked.any(sight => sight is :custom(custom) and custom.topic() == plate)
}

pub fn use_on(cell: Cell) {
  game.play(if @tool == :pin { :pin(cell) } else { :cross_out(cell) })
}

// This goes under the map.
pub view Tools() {
  <p class="tally" role="status">
    if game.day.ticks().is_empty() and game.day.crossed_out.is_empty() {
      "Tick what she saw, and the districts that don't fit fade."
    } else {
      <span>
        if @districts_left.is_empty() {
          "No district is left, so a mark must be wrong."
        } else {
          "Your marks leave {@districts_left.size} of {game.country.districts.size} districts."
        }
      </span>
      " "
      <button class="link" on.click={game.play(:rub_out)}>"Rub them out"</button>
    }
  </p>
  <footer>
    <div class="segmented" role="group" aria-label="What a click on the map does">
      <button aria-pressed={@tool == :pin} on.click={@tool = :pin}>
        <Icon name={icons.pin}/>"Pin"
      </button>
      <button aria-pressed={@tool == :pencil} on.click={@tool = :pencil}>
        <Icon name={icons.pencil}/>"Cross out"
      </button>
    </div>
    <button
      class="primary declare"
      disabled={game.day.pin is none or game.step.running}
      on.click={if game.day.pin is some(pin) { game.play(:declare(pin)) }}
    >
      if game.day.pin is some(pin) {
        "She woke in {game.country.name_of(pin)}"
      } else {
        "Pin a district to guess"
      }
    </button>
  </footer>
}
