// The atlas: its plates, their legends and the map.
import icons { Icon }
import widgets/tabs
import ../game
import ../review/replay
import ../review/review { Outcome }
import ../rules/clues { Clue }
import ../rules/customs { Custom, Topic }
import ../rules/grid { Cell, Offset }
import ../scenery/sketch { Sketch }
import ../unbroken { Unbroken }
import ../wording { whereabouts }
import ./bookmark
import ./chronicle { ChronicleButton }
import ./map { CountryMap }
import ./marks { Answer, Crosses, Outline, Pin }
import ./plates { legend, symbols }
import ./zoom { ZoomFrame }

// What a click on the map does.
type Tool = pin | pencil

var tool = Tool.pin

// The page of the notebook that the legend is for.
live page = if game.day.is_over { replay.current.clue.offset } else { bookmark.page }

live unmarked = game.day.districts_left(game.country)

task start_with_the_pin {
  restart on game.number, game.morning

  @tool = :pin
}

fn tick_for(custom: Custom) -> Clue { Clue { offset: @page, sight: :custom(custom) } }

fn has_tick(plate: Topic) -> Bool {
  game.day.ticks()
    .any(it => it.offset == @page and it.sight is :custom(custom) and custom.topic() == plate)
}

fn use_tool(cell: Cell) {
  game.play(if @tool == :pin { :pin(cell) } else { :cross_out(cell) })
}

pub view Atlas() {
  <section id="atlas" class="atlas sheet" aria-label="Atlas">
    <header>
      <h2>"Atlas of {game.country.name}"</h2>
      <tabs.Tabs
        id="plates"
        aria-label="Plates"
        items={Topic.all}
        selected={bookmark.plate}
        on.select={bookmark.pick_plate(value)}
      >
        view label(plate) {
          {plate.title}
          if not game.day.is_over and has_tick(plate) {
            <Icon name={icons.check}/>
          }
        }
      </tabs.Tabs>
    </header>
    <PagePicker/>
    <tabs.Panel id="plates" class="plate">
      <Legend/>
      <MarkedMap/>
    </tabs.Panel>
    if game.day.is_over { <Outcome/> } else { <Tools/> }
  </section>
}

view PagePicker() {
  live label = if game.day.is_over { "Clue from" } else { "Ticks for" }

  <div class="page-picker" role="group" aria-label={@label}>
    <span aria-hidden="true">{@label}</span>
    <div class="segmented">
      for offset in game.pages key whereabouts(offset) {
        <button
          aria-pressed={offset == @page}
          disabled={game.day.is_over}
          on.click={bookmark.pick_page(offset)}
        >
          {whereabouts(offset)}
        </button>
      }
    </div>
  </div>
}

view MarkedMap() {
  live possible = if chronicle.play.running {
    game.country.cells()
  } else if game.day.is_over {
    replay.current.remaining
  } else {
    @unmarked
  }

  <div class="marked-map">
    <ZoomFrame>
      <CountryMap topic={bookmark.plate} possible={@possible} on.choose={use_tool(value)}>
        if game.day.is_over {
          <Crosses cells={replay.ruled_out}/>
          <Outline from={game.start.home} page={@page}/>
          <Answer/>
        } else {
          <Crosses cells={game.day.crossed_out}/>
          if game.day.pin is some(pin) { <Outline from={pin} page={@page}/> }
        }
        <Pin/>
      </CountryMap>
    </ZoomFrame>
    <ChronicleButton/>
  </div>
}

fn is_highlighted(custom: Custom) -> Bool {
  if game.day.is_over { return replay.current.clue.sight == :custom(custom) }
  game.day.ticks().has(tick_for(custom))
}

view Legend() {
  <div class="legend">
    for tint, history in legend(game.country, bookmark.plate) {
      <button
        class="entry plain tint-{tint}"
        aria-label={history.custom.label()}
        aria-pressed={is_highlighted(history.custom)}
        disabled={game.day.is_over}
        on.click={game.play(:tick(tick_for(history.custom)))}
      >
        <Sketch sight={:custom(history.custom)}/>
        <span class="caption">
          <svg viewBox="-5 -5 10 10" aria-hidden="true"><path d={symbols[tint]}/></svg>
          <Unbroken text={history.custom.label()}/>
        </span>
      </button>
    }
  </div>
}

view Tools() {
  <p class="tally" role="status">
    if game.day.ticks().is_empty() and game.day.crossed_out.is_empty() {
      "Tick what she saw, and the districts that don't fit fade."
    } else {
      <span>
        if @unmarked.is_empty() {
          "No district is left, so a mark must be wrong."
        } else {
          "Your marks leave {@unmarked.size} of {game.country.districts.size} districts."
        }
      </span>
      " "
      <button class="link" on.click={game.play(:rub_out)}>"Rub them out"</button>
    }
  </p>
  <footer>
    <div class="segmented" role="group" aria-label="What a click on the map does">
      <button aria-pressed={@tool == :pin} on.click={@tool = :pin}>
        <Icon name={icons.pin}/>"Pin"
      </button>
      <button aria-pressed={@tool == :pencil} on.click={@tool = :pencil}>
        <Icon name={icons.pencil}/>"Cross out"
      </button>
    </div>
    <button
      class="primary declare"
      disabled={game.day.pin is none or game.step.running}
      on.click={if game.day.pin is some(pin) { game.play(:declare(pin)) }}
    >
      if game.day.pin is some(pin) {
        "She woke in {game.country.name_of(pin)}"
      } else {
        "Pin a district to guess"
      }
    </button>
  </footer>
}
