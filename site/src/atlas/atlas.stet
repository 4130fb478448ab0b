// The atlas: its plates, their legends and the map.
import widgets/tabs
import ../game
import ../rules/customs { Topic }
import ../scenery/sketch { Sketch }
import ./map { CountryMap }
import ./plates { legend, symbols }

var topic = Topic.roofs

pub fn turn_to(plate: Topic) { @topic = plate }

pub view Atlas() {
  <section class="atlas sheet" aria-label="Atlas">
    <header>
      <h2>"Atlas of {game.country.name}"</h2>
      <tabs.Tabs
        id="plates"
        aria-label="Plates"
        items={Topic.all}
        selected={@topic}
        on.select={@topic = value}
      >
        view label(plate) { {plate.title} }
      </tabs.Tabs>
    </header>
    <tabs.Panel id="plates" class="plate">
      <Legend/>
      <CountryMap topic={@topic}/>
    </tabs.Panel>
  </section>
}

view Legend() {
  <div class="legend">
    for tint, history in legend(game.country, @topic) {
      <div class="entry tint-{tint}">
        <Sketch sight={:custom(history.custom)}/>
        <span class="caption">
          <svg viewBox="-5 -5 10 10" aria-hidden="true"><path d={symbols[tint]}/></svg>
          {history.custom.label()}
        </span>
      </div>
    }
  </div>
}
