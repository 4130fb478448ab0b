// The things that stand at borders.
import ./staging { perspective }

fn standing_at(x: Int, y: Int) -> Text { "translate({x} {y}) scale({perspective(F64(y))})" }

pub view BoundaryStone(x: Int, y: Int) {
  <g transform={standing_at(x, y)}>
    <ellipse rx="32" ry="6" fill="#23401f" opacity="0.2"/>
    <path d="M-27 0v-13h54V0Z" fill="#aaa493"/>
    <path d="M-16 -13L-11 -96L0 -112L11 -96L16 -13Z" fill="#f4eedd"/>
    <path
      d="M-15 -30L14.2 -44L13.2 -60L-14 -46ZM-13 -64L12.2 -77L11.2 -93L-12 -80Z"
      fill="#b8412f"
    />
    <path d="M0 -112L11 -96L16 -13H27V0H14V-13H8L5 -96Z" fill="#3a2e26" opacity="0.16"/>
  </g>
}

pub view Pine(x: Int, y: Int) {
  <g transform={standing_at(x, y)}>
    <ellipse rx="40" ry="6" fill="#23401f" opacity="0.2"/>
    <path d="M0 0V-30" stroke="#5b4029" stroke-width="9"/>
    <path d="M0 -180L26 -124H14L38 -74H22L50 -22H-50L-22 -74H-38L-14 -124H-26Z" fill="#2f5a46"/>
    <path d="M0 -180L26 -124H14L38 -74H22L50 -22H6Z" fill="#417157"/>
  </g>
}

pub view Reeds(x: Int, y: Int) {
  <g transform={standing_at(x, y)} fill="none">
    <path
      d="M-4 0q0 -20 -10 -34M0 0V-44M4 0q0 -18 8 -36M8 0q4 -14 14 -20"
      stroke="#4f7f3c"
      stroke-width="2"
    />
    <path d="M0 -36v-10M10 -31l3 -9" stroke="#6a4e35" stroke-width="5"/>
  </g>
}

pub view Boat(x: Int, y: Int) {
  <g transform={standing_at(x, y)}>
    <path d="M-48 -16H52Q40 4 24 4H-30Q-44 0 -48 -16" fill="#6b4130"/>
    <path d="M-2 -22V-112Q-18 -56 -44 -22Z" fill="#fffaf0"/>
    <path d="M4 -22V-96Q34 -62 44 -22Z" fill="#d9704f"/>
  </g>
}

pub view Lighthouse(x: Int, y: Int) {
  <g transform={standing_at(x, y)}>
    <path d="M-32 0L-19 -190H19L32 0Z" fill="#fffaf0"/>
    <path d="M-29.5 -38L-27 -76H27L29.5 -38ZM-24.2 -114L-21.6 -152H21.6L24.2 -114Z" fill="#b8412f"/>
    <path d="M-32 0L-19 -190H-8L-14 0Z" fill="#3a2e26" opacity="0.12"/>
    <path d="M-13 -192v-26h26v26Z" fill="#ffe08a"/>
    <path d="M-26 -191H26M-16 -220H16M0 -220v28" stroke="#43464f" stroke-width="5"/>
    <path d="M-58 8l12 -20l24 -4l14 12l24 -10l28 4l14 18Z" fill="#99968c"/>
  </g>
}
