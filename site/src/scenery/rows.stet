// Crops and fences, which come in rows. Each is one tile that repeats.
import ../rules/customs { Crop, Fence }
import ./pigments { Pigments }

pub const tile_width = 60

// The page has to draw this once, for the rows to refer to.
pub view Tiles() {
  <svg width="0" height="0" style.position="absolute" aria-hidden="true" stroke-linecap="round">
    <Pigments/>
    for crop in Crop.all {
      <pattern
        id="crop-{Int(crop)}"
        y="-120"
        width={tile_width}
        height="130"
        patternUnits="userSpaceOnUse"
      >
        <g transform="translate(0 120)"><Plants crop={crop}/></g>
      </pattern>
    }
    for fence in Fence.all {
      <pattern
        id="fence-{Int(fence)}"
        y="-70"
        width={tile_width}
        height="80"
        patternUnits="userSpaceOnUse"
      >
        // What runs off one side of the tile comes back in at the other.
        for x in [-tile_width, 0, tile_width] {
          <g transform="translate({x} 70)"><Panel fence={fence}/></g>
        }
      </pattern>
    }
  </svg>
}

// A row runs to the right from the origin.
pub view CropRow(crop: Crop, tiles: Int) {
  <rect y="-116" width={tiles * tile_width} height="122" fill="url(#crop-{Int(crop)})"/>
}

pub view FenceRow(fence: Fence, tiles: Int) {
  <rect y="-2" width={tiles * tile_width} height="7" rx="3" fill="#23401f" opacity="0.2"/>
  <rect y="-66" width={tiles * tile_width} height="72" fill="url(#fence-{Int(fence)})"/>
}

view Plants(crop: Crop) {
  match crop {
    :wheat => <Wheat/>
    :sunflowers => <Sunflowers/>
    :vines => <Vine/>
    :lavender => <Lavender/>
    :hops => <Hops/>
    :pumpkins => <Pumpkin/>
  }
}

view Wheat() {
  for i in 0..7 {
    <g transform="translate({4.0 + F64(i) * 8.3} 0) rotate({i * 5 % 7 - 2}) scale(1 {0.85 + F64(i * 3 % 4) * 0.07})">
      <path d="M0 0V-40M0 -12l3 -12M0 -56v-9" stroke="#c59a3c" stroke-width="1.6"/>
      <ellipse
        cy="-47"
        rx="3.2"
        ry="11"
        fill="#f3d172"
        stroke="url(#wheat_edge)"
        stroke-width="0.8"
      />
      <path
        d="M-2 -52l2 2l2 -2M-2 -47l2 2l2 -2M-2 -42l2 2l2 -2"
        fill="none"
        stroke="url(#wheat_edge)"
        stroke-width="0.8"
      />
    </g>
  }
}

view Sunflowers() {
  for (x, top) in [(15, -62), (45, -50)] key x {
    <path d="M{x} 0V{top}" stroke="url(#sunflower_stalk)" stroke-width="3"/>
    <path
      d="M{x} -14q-13 0 -13 -13q13 0 13 13m0 -9q13 0 13 -12q-13 0 -13 12"
      fill="url(#sunflower_leaf)"
    />
    for turn in 0..6 {
      <ellipse
        transform="translate({x} {top}) rotate({turn * 30})"
        rx="14"
        ry="3.4"
        fill="#f9c425"
      />
    }
    <circle cx={x} cy={top} r="6" fill="url(#sunflower_seeds)"/>
  }
}

view Vine() {
  <path d="M0 -36H60M2 0V-48" stroke="url(#trellis)" stroke-width="2"/>
  <path d="M30 0q-6 -12 0 -20t0 -18" fill="none" stroke="url(#vine_stock)" stroke-width="4.5"/>
  for (x, y) in [(13, -41), (24, -47), (37, -46), (49, -40), (31, -38)] key x {
    <circle
      cx={x}
      cy={y}
      r="9.5"
      fill={if x % 3 == 1 { "url(#vine_leaf)" } else { "url(#young_vine_leaf)" }}
    />
  }
  for x in [14, 41] {
    <path
      d="M{x} -32h0m4 0h0m4 0h0m-6 4h0m4 0h0m-2 4.5h0"
      stroke="url(#grapes)"
      stroke-width="5.5"
    />
  }
}

view Lavender() {
  for i in -4..=4 {
    <g transform="translate(30 0) rotate({i * 11})">
      <path d="M0 0V-24" stroke="url(#lavender_stalk)" stroke-width="2.2"/>
      <path
        d="M0 -22V-38"
        stroke={if i % 2 == 0 { "url(#lavender)" } else { "#a086d8" }}
        stroke-width="5"
      />
    </g>
  }
}

view Hops() {
  <path d="M0 -104H60" stroke="url(#hop_pole)" stroke-width="1"/>
  for x in [15, 45] {
    <path d="M{x} 0V-110" stroke="url(#hop_pole)" stroke-width="2.4"/>
    for i in 0..9 {
      side = i % 2 * 2 - 1
      <circle cx={x + side * 3} cy={-12 - i * 10} r={7.5 - F64(i) * 0.3} fill="url(#hop_leaf)"/>
      <ellipse cx={x - side * 5} cy={-11 - i * 10} rx="2.4" ry="3.4" fill="#d3e290"/>
    }
  }
}

view Pumpkin() {
  <path d="M0 -4q15 -12 30 0t30 0" fill="none" stroke="url(#pumpkin_runner)" stroke-width="2"/>
  <circle cx="10" cy="-13" r="9" fill="url(#pumpkin_leaf)"/>
  <circle cx="49" cy="-16" r="10" fill="url(#young_pumpkin_leaf)"/>
  <ellipse cx="29" cy="-11" rx="17" ry="13" fill="url(#pumpkin)"/>
  <ellipse cx="29" cy="-11" rx="8" ry="13" fill="#f39433" stroke="url(#pumpkin_rib)"/>
  <path d="M29 -23q0 -5 4 -7" fill="none" stroke="url(#pumpkin_stem)" stroke-width="3"/>
}

view Panel(fence: Fence) {
  match fence {
    :picket => <Pickets/>
    :drystone => <StoneWall/>
    :wattle => <Wattle/>
    :hedge => <Hedge/>
    :crossed => <CrossedRails/>
    :slanted => <SlantedPoles/>
  }
}

view Pickets() {
  <path d="M0 -33h60v5H0ZM0 -14h60v5H0Z" fill="#c9bfa8"/>
  for i in 0..4 {
    <path d="M{3 + i * 15} 0v-40l4.5 -8l4.5 8V0Z" fill="#fffcf2" stroke="url(#picket_edge)"/>
  }
}

view StoneWall() {
  <path d="M0 0V-33H60V0Z" fill="url(#wall_gaps)"/>
  for i in 0..9 {
    <rect
      x={i % 3 * 20 - i / 3 % 2 * 9}
      y={-11 - i / 3 * 11}
      width="19"
      height="10.5"
      rx="4"
      fill="hsl(40 9% {58 + i * 7 % 16}%)"
    />
  }
  for i in 0..6 {
    <rect
      x={i * 10}
      y={-43 - i * 2 % 3}
      width="9.5"
      height="12"
      rx="3.5"
      fill="hsl(40 8% {52 + i * 5 % 14}%)"
    />
  }
}

view Wattle() {
  <path d="M15 0V-48M45 0V-46" stroke="url(#wattle_stake)" stroke-width="4.5"/>
  for i in 0..8 {
    is_over = i % 2 == 0
    <path
      d="M0 {-4.0 - F64(i) * 4.8}q15 {if is_over { 4 } else { -4 }} 30 0t30 0"
      fill="none"
      stroke={if is_over { "#c59a5d" } else { "url(#wattle_rod)" }}
      stroke-width="4"
    />
  }
}

view Hedge() {
  <path d="M-1 0V-38q8 -14 21 -6q12 -12 22 0q11 -7 19 6V0Z" fill="url(#hedge)"/>
  <path
    d="M6 -32q6 -7 12 -2M27 -38q6 -5 11 0M40 -22q7 -6 13 0M14 -14q6 -6 13 -1"
    fill="none"
    stroke="url(#hedge_leaf)"
    stroke-width="4"
  />
  <path d="M9 -22h0M31 -26h0M50 -34h0M37 -10h0" stroke="#fdf1ee" stroke-width="3.5"/>
}

view CrossedRails() {
  <path d="M0 -39L60 -7M0 -7L60 -39" stroke="url(#rail)" stroke-width="4.5"/>
  <path d="M0 -40H60" stroke="url(#top_rail)" stroke-width="5"/>
  <path d="M-4 1V-49h8V1Z" fill="url(#rail_post)"/>
}

view SlantedPoles() {
  <path d="M0 -2l56 -48M20 -2l56 -48M40 -2l56 -48" stroke="url(#pole)" stroke-width="5"/>
  <path d="M27 0V-62M33 0V-58" stroke="url(#pole_stake)" stroke-width="3"/>
  <path d="M25 -19h10M25 -37h10" stroke="#d9c493" stroke-width="2.5"/>
}
