// The ground that everything stands on.
import ../rules/scenes { Stretch }
import ./staging { runs_east, runs_north }

// Each band has the same height at both edges, so that one scene joins the next.
pub view Hills(variety: Int) {
  live swell = variety.floor_mod(7) * 9

  <path
    class="hill"
    d="M0 226C140 226 150 {160 + @swell} 300 {176 + @swell}S560 {240 - @swell} 690 {226 - @swell}S860 226 960 226V300H0Z"
    fill="#a3c0b2"
  />
  <path
    class="hill"
    d="M0 250C120 250 150 {244 - @swell / 2} 270 {244 - @swell / 2}S440 262 560 250S700 {216 + @swell / 2} 780 {222 + @swell / 2}S880 250 960 250V300H0Z"
    fill="#96b88c"
  />
}

pub view Meadow(variety: Int) {
  live swell = variety.floor_mod(5) * 12

  <path d="M0 262H960V520H0Z" fill="#b7cc85"/>
  <path d="M0 292Q240 {272 + @swell / 3} 480 292T960 292V520H0Z" fill="#a9c474"/>
  <path d="M0 345Q240 {372 - @swell} 480 345T960 345V520H0Z" fill="#9abb66"/>
  <path d="M0 420Q240 400 480 420T960 420V520H0Z" fill="#89ae59"/>
}

pub view Roads(stretch: Stretch) {
  <g fill="#e8d3a2" stroke-linecap="round">
    if runs_north(stretch) {
      <path class="north-road" d="M476 262C470 310 432 380 388 520H572C534 390 496 320 484 262Z"/>
    }
    if runs_east(stretch) {
      <path class="east-road" d="M0 446Q240 440 480 446T960 446V488Q720 494 480 488T0 488Z"/>
      <path
        d="M0 459Q240 453 480 459T960 459M30 476Q240 470 480 476T960 476"
        fill="none"
        stroke="#d3b982"
        stroke-width="2.5"
        stroke-dasharray="90 26 12 30 150 44"
      />
    } else {
      <path
        d="M446 520Q466 380 478 290M514 520Q494 380 483 290"
        fill="none"
        stroke="#d3b982"
        stroke-width="2.5"
        stroke-dasharray="50 16 8 18"
      />
    }
  </g>
}
