// The things that fill out a scene without being clues. Each stands on the origin.
import ./staging { Ornament }

pub view Decoration(ornament: Ornament, variety: Size) {
  <g transform={if variety % 2 == 1 { "scale(-1 1)" }} stroke-linecap="round">
    match ornament {
      :oak => <Oak hue={82 + variety * 3}/>
      :poplar => <Poplar hue={80 + variety * 3}/>
      :sheep => <Sheep is_grazing={variety % 3 > 0}/>
      :flowers => <Flowers is_poppy={variety % 3 == 0}/>
      :grass => <path d="M-3 0l-4 -8M0 0v-12M3 0l5 -9" stroke="#5f8f45" stroke-width="1.8"/>
      :washing => <Washing/>
      :signpost => <Signpost/>
    }
  </g>
}

view Shadow(reach: Int) {
  <ellipse rx={reach} ry={F64(reach) / 7.0} fill="#23401f" opacity="0.2"/>
}

view Oak(hue: Int) {
  <Shadow reach={56}/>
  <path d="M-11 0q7 -30 3 -70h16q-4 40 4 70Z" fill="#6a4e35"/>
  <path
    d="M-42 -54a27 27 0 0 1 -12 -50a32 32 0 0 1 30 -38a32 32 0 0 1 56 6a28 28 0 0 1 24 36a25 25 0 0 1 -16 46q-40 14 -82 0"
    fill="hsl({hue} 32% 36%)"
  />
  <path
    d="M-44 -84a19 19 0 0 1 -4 -24a28 28 0 0 1 27 -28a27 27 0 0 1 46 4a20 20 0 0 1 -8 32a22 22 0 0 1 -30 12a20 20 0 0 1 -31 4"
    fill="hsl({hue - 8} 37% 46%)"
  />
}

view Poplar(hue: Int) {
  <Shadow reach={24}/>
  <path d="M0 0V-30" stroke="#6a4e35" stroke-width="7"/>
  <path d="M0 -20C-38 -24 -24 -140 0 -200C24 -140 38 -24 0 -20" fill="hsl({hue} 33% 35%)"/>
  <path d="M-4 -21C-36 -28 -24 -140 0 -200Q6 -90 -4 -21" fill="hsl({hue - 8} 36% 44%)"/>
}

view Sheep(is_grazing: Bool) {
  <Shadow reach={26}/>
  <path d="M-14 0v-16M-7 0v-16M9 0v-16M15 0v-16" stroke="#3d352f" stroke-width="3.5"/>
  <path
    d="M-16 -13a10 10 0 0 1 -7 -18a11 11 0 0 1 16 -8a11 11 0 0 1 17 0a11 11 0 0 1 14 11a10 10 0 0 1 -8 15q-16 4 -32 0"
    fill="#fbf6e8"
  />
  <g
    transform={
      if is_grazing { "translate(27 -11) rotate(60)" } else { "translate(27 -34) rotate(20)" }
    }
    fill="#3d352f"
  >
    <ellipse rx="10" ry="6"/>
    <ellipse cx="-6" cy="-3" rx="2.5" ry="7"/>
  </g>
}

view Flowers(is_poppy: Bool) {
  <path d="M-3 0l-6 -12M0 0v-18M3 0l7 -11" stroke="#4f7f3c" stroke-width="1.5"/>
  <path
    d="M-9 -13h0M0 -19h0M10 -12h0"
    stroke={if is_poppy { "#d9503a" } else { "#fffaf0" }}
    stroke-width="7"
  />
  <path
    d="M-9 -13h0M0 -19h0M10 -12h0"
    stroke={if is_poppy { "#3a2e26" } else { "#eab830" }}
    stroke-width="2.5"
  />
}

view Washing() {
  <path d="M-70 0V-74M70 0V-74" stroke="#6a4e35" stroke-width="4"/>
  <path d="M-70 -70Q0 -56 70 -70" fill="none" stroke="#54402f"/>
  <path d="M-56 -68l42 4q2 22 6 42q-24 4 -44 -3Z" fill="#fffaf0"/>
  <path d="M0 -63h24l8 10l-6 4l-3 -4l2 22H3L1 -53l-4 4l-5 -5Z" fill="#6d94b5"/>
  <path d="M42 -66h7v16l6 3l-2 5l-11 -4Z" fill="#c9573f"/>
}

view Signpost() {
  <Shadow reach={18}/>
  <path d="M0 0V-122" stroke="#6a4e35" stroke-width="7"/>
  <path
    d="M-6 -116h42l10 8l-10 8H-6ZM6 -95h-42l-10 8l10 8H6Z"
    fill="#e9d9b2"
    stroke="#6a4e35"
    stroke-width="2"
  />
  <path d="M6 -108h9m5 0h12M-32 -87h14m5 0h6" stroke="#b7a37c" stroke-width="2.5"/>
}
