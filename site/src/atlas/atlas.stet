// The atlas: its plates, their legends and the map.
import icons { Icon }
import widgets/tabs
import ../game
import ../rules/customs { Topic }
import ../wording { whereabouts }
import ./bookmark
import ./chronicle { ChronicleButton }
import ./legend { Legend }
import ./map { CountryMap }
import ./marks { Answer, Crosses, Outline, Pin }
import ./overlay { Overlay }
import ./tools
import ./zoom { ZoomFrame }

// The children go under the map.
pub view Atlas(overlay: Overlay, children: view()) {
  <section id="atlas" class="atlas sheet" aria-label="Atlas">
    <header>
      <h2>"Atlas of {game.country.name}"</h2>
      <tabs.Tabs
        id="plates"
        aria-label="Plates"
        items={Topic.all}
        selected={bookmark.plate}
        on.select={bookmark.pick_plate(value)}
      >
        view label(plate) {
          {plate.title}
          if overlay.checked_plates.has(plate) { <Icon name={icons.check}/> }
        }
      </tabs.Tabs>
    </header>
    <PagePicker overlay={overlay}/>
    <tabs.Panel id="plates" class="plate">
      <Legend overlay={overlay}/>
      <MarkedMap overlay={overlay}/>
    </tabs.Panel>
    children()
  </section>
}

view PagePicker(overlay: Overlay) {
  <div class="page-picker" role="group" aria-label={overlay.page_label}>
    <span aria-hidden="true">{overlay.page_label}</span>
    <div class="segmented">
      for offset in game.pages key whereabouts(offset) {
        <button
          aria-pressed={offset == overlay.page}
          disabled={not overlay.can_be_marked}
          on.click={bookmark.pick_page(offset)}
        >
          {whereabouts(offset)}
        </button>
      }
    </div>
  </div>
}

view MarkedMap(overlay: Overlay) {
  live unfaded = if chronicle.play.running { game.country.cells() } else { overlay.unfaded }

  <div class="marked-map">
    <ZoomFrame>
      <CountryMap
        topic={bookmark.plate}
        possible={@unfaded}
        is_tabbable={overlay.can_be_marked}
        on.choose={tools.use_on(value)}
      >
        <Crosses cells={overlay.crossed}/>
        if overlay.outline_from is some(from) { <Outline from={from} page={overlay.page}/> }
        if overlay.shows_answer { <Answer/> }
        <Pin/>
      </CountryMap>
    </ZoomFrame>
    <ChronicleButton/>
  </div>
}
