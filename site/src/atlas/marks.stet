// What's drawn on the map by hand.
import ../drawing { line_through, moved_to }
import ../game
import ../rules/grid { Cell, Offset }
import ./chart { locate }

pub view Crosses(cells: [Cell]) {
  for region in game.chart.regions if cells.has(region.cell) {
    <path
      class="cross"
      transform={moved_to(region.center)}
      d="M-15 -13Q0 -2 14 17M15 -14Q-2 0 -14 16"
    />
  }
}

// The district that another page of the notebook is about, if she woke at `from` and it's land.
pub view Outline(from: Cell, page: Offset) {
  for region in game.chart.regions if page != Offset {} and region.cell == from.plus(page) {
    <path class="outline" d={region.outline}/>
  }
}

// Where she really woke, and the way that she went.
pub view Answer() {
  live route = game.route.map(spot => locate(game.country, game.start.home, spot))

  for region in game.chart.regions if region.cell == game.start.home {
    <path class="home" d={region.outline}/>
  }
  <path class="footsteps" d={line_through(@route)}/>
  <g transform={moved_to(@route[0])}><path class="flag" d="M0 0V-32L-21 -24L0 -16"/></g>
}

pub view Pin() {
  for region in game.chart.regions if game.day.pin == region.cell {
    <g transform={moved_to(region.center)}>
      <g class="pin">
        <path d="M0 0L6 -22"/>
        <circle cx="7" cy="-26" r="8"/>
        <circle class="glint" cx="5" cy="-29" r="2.2"/>
      </g>
    </g>
  }
}
