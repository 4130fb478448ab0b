// What's drawn on the map by hand.
import ../drawing { moved_to }
import ../game

pub view Crosses() {
  for region in game.chart.regions if game.day.crossed_out.has(region.cell) {
    <path
      class="cross"
      transform={moved_to(region.center)}
      d="M-15 -13Q0 -2 14 17M15 -14Q-2 0 -14 16"
    />
  }
}

pub view Pin() {
  for region in game.chart.regions if game.day.pin == region.cell {
    <g transform={moved_to(region.center)}>
      <g class="pin">
        <path d="M0 0L6 -22"/>
        <circle cx="7" cy="-26" r="8"/>
        <circle class="glint" cx="5" cy="-29" r="2.2"/>
      </g>
    </g>
  }
}
