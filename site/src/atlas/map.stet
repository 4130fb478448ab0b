// The map in the atlas.
import ../backdrop { Backdrop }
import ../drawing { moved_to }
import ../game
import ../rules/customs { Topic }
import ../rules/grid { Cell }
import ./chart { height, width }
import ./chronicle { is_unreached }
import ./plates { legend, symbols, tint }
import ./zoom

// Districts that aren't `possible` are faded, and the children are drawn over everything.
pub view CountryMap(
  topic: Topic,
  possible: [Cell],
  is_tabbable: Bool,
  on.choose: Cell,
  children: view(),
) {
  <svg
    class="map"
    viewBox="0 0 {width} {height}"
    role="group"
    aria-label="Map of {game.country.name}"
  >
    <Sea/>
    for i, district in game.country.districts {
      custom = district.custom(topic)
      <path
        class="district tint-{tint(game.country, custom)}"
        class.faded={not possible.has(district.cell)}
        class.unreached={is_unreached(topic, district.cell)}
        d={game.chart.regions[i].outline}
        role="button"
        tabindex={if is_tabbable { 0 } else { -1 }}
        aria-label={district.name}
        on.focus={zoom.follow_keyboard("name-{i}")}
        on.click={on.choose(district.cell)}
        on.keydown.enter={on.choose(district.cell)}
        on.keydown.space.prevent={on.choose(district.cell)}
      >
        <title>"{district.name}: {custom.label()}"</title>
      </path>
    }
    <g class="overprint" aria-hidden="true">
      <Terrain/>
      <Lettering topic={topic} possible={possible}/>
      children()
    </g>
  </svg>
}

view Sea() {
  <g aria-hidden="true">
    <Backdrop color="var(--sea)"/>
    // Strokes of two colors, each narrower than the last, leave thin ripples along the coast.
    for reach in [44, 26, 12] {
      <path class="ripple" d={game.chart.coast} stroke-width={reach}/>
      <path class="calm" d={game.chart.coast} stroke-width={reach - 2}/>
    }
    <g class="rose" transform={moved_to(game.chart.compass_rose)}>
      <circle r="14"/>
      <path d="M0 -24L4 -4L24 0L4 4L0 24L-4 4L-24 0L-4 -4Z"/>
      <path class="shaded" d="M0 0V-24L4 -4ZH24L4 4ZV24L-4 4ZH-24L-4 -4Z"/>
      <text y="-28">"N"</text>
    </g>
  </g>
}

view Terrain() {
  <path class="roads" d={game.chart.roads}/>
  for river in game.chart.rivers {
    <path class="river" d={river}/>
  }
  <path class="coast" d={game.chart.coast}/>
  for i, peak in game.chart.peaks key i {
    <g class="peak" transform="{moved_to(peak)} scale({0.8 + 0.1 * F64(i % 3)})">
      <path d="M-9 5L0 -9L9 5"/>
      <path class="shaded" d="M0 -9L9 5H2L-1 -2Z"/>
    </g>
  }
}

view Lettering(topic: Topic, possible: [Cell]) {
  live birthplaces = legend(game.country, topic).map(history => history.birthplace)

  for i, district in game.country.districts {
    shift = game.chart.regions[i].name_shift
    <g
      class="lettering"
      class.faded={not possible.has(district.cell)}
      transform={moved_to(game.chart.regions[i].center)}
    >
      if @birthplaces.has(district.cell) { <circle class="birthplace" r="7.5"/> }
      <path class="symbol" d={symbols[tint(game.country, district.custom(topic))]}/>
      <text id="name-{i}" class="name" x={shift.x} y={shift.y}>{district.name}</text>
    </g>
  }
}
