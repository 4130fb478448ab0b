// Houses. Each stands on the origin. Only the shape of a roof is a custom, and not its color.
import ../rules/customs { Roof }

table Paint | wall: Literal | shade: Literal | tiles: Literal | door: Literal {
  white     | "#fbf2dc"     | "#e3d5b8"      | "#b5533c"      | "#46707a"
  ochre     | "#f1cf8a"     | "#d8b06a"      | "#66707f"      | "#8a3f2f"
  rose      | "#f0c4ae"     | "#d6a48e"      | "#84503f"      | "#4d6b48"
  stone     | "#e4ddcb"     | "#c7bda6"      | "#c8743f"      | "#3f5578"
}

pub view House(roof: Roof, variety: Size = 0) {
  live paint = Paint.all[variety % Paint.all.size]

  <g class="house roof-{roof.name}" stroke-linejoin="round" stroke-linecap="round">
    <ellipse rx="102" ry="8" fill="#23401f" opacity="0.2"/>
    <path d="M-80 0V-58H0V0Z" fill={@paint.wall}/>
    <path d="M0 0V-58H80V0Z" fill={@paint.shade}/>
    <path d="M-80 0v-7H80v7ZM0 -56H80v10H0Z" fill="#3a2e26" opacity="0.16"/>
    <path d="M-66 0v-28a11 11 0 0 1 22 0V0Z" fill={@paint.door}/>
    for x in [-30, 14, 48] {
      <path class="window" d="M{x} -38h17v19h-17Z"/>
      <path
        d="M{x} -38h17v19h-17Zm8.5 0v19m-8.5 -10h17"
        fill="none"
        stroke="#fffaf0"
        stroke-width="1.8"
      />
    }
    match roof {
      :steep => <SteepGable paint={@paint}/>
      :thatched => <Thatch/>
      :stepped => <Parapet
        paint={@paint}
        outline="M-82 -56v-18h11v-18h11v-18h11v-22h18v22h11v18h11v18h11v18"
      />
      :mansard => <Mansard paint={@paint}/>
      :bell => <Parapet
        paint={@paint}
        outline="M-84 -56q0 -15 12 -18t12 -36c0 -30 40 -30 40 0q0 33 12 36t12 18"
      />
      :upswept => <UpsweptEaves paint={@paint}/>
    }
  </g>
}

view Chimney(top: Int) {
  <path d="M22 {top}h18v5h-2v30h-14v-30h-2Z" fill="#8d6a58"/>
}

view Attic() {
  <circle class="window" cx="-40" cy="-80" r="7" stroke="#fffaf0" stroke-width="2"/>
}

view SteepGable(paint: Paint) {
  <Chimney top={-156}/>
  <path d="M-80 -56L-40 -142L0 -56Z" fill={paint.wall}/>
  <path d="M-40 -144H44L88 -52H4Z" fill={paint.tiles}/>
  <path class="courses" d="M-30 -125h82M-21 -107h82M-13 -89h82M-4 -71h82"/>
  <path d="M-85 -51L-40 -144L4 -53" fill="none" stroke="#54402f" stroke-width="5"/>
  <Attic/>
}

view Mansard(paint: Paint) {
  <Chimney top={-134}/>
  <path d="M-80 -56L-72 -100L-40 -117L-8 -100L0 -56Z" fill={paint.wall}/>
  <path d="M-40 -119H42L76 -101L86 -52H3L-7 -101Z" fill={paint.tiles}/>
  <path d="M-40 -119H42L76 -101H-7Z" fill="#fff" opacity="0.2"/>
  <path class="courses" d="M-3 -85h81M0 -69h81"/>
  <path d="M-84 -52L-73 -101L-40 -118L-7 -101L3 -54" fill="none" stroke="#54402f" stroke-width="5"/>
  <Attic/>
}

// A gable wall that rises above the tiles behind it.
view Parapet(paint: Paint, outline: Str) {
  <Chimney top={-128}/>
  <path d="M-40 -112H52L86 -52H0Z" fill={paint.tiles}/>
  <path class="courses" d="M-30 -97h89M-20 -82h88M-10 -67h86"/>
  <path d={outline} fill={paint.wall} stroke="#54402f" stroke-width="3.5"/>
  <Attic/>
}

view Thatch() {
  <Chimney top={-140}/>
  <path
    d="M-92 -48C-90 -90 -72 -124 -38 -124H38C72 -124 90 -90 92 -48Q40 -40 -28 -46Q-55 -62 -74 -46Z"
    fill="#c9a057"
  />
  <path
    d="M-69 -110Q-56 -125 -38 -125H38Q56 -125 69 -110q-11 14 -23 2q-11 14 -23 0q-11 14 -23 0q-11 14 -23 0q-11 14 -23 0q-11 12 -23 -2"
    fill="#a37c3c"
  />
  <path
    class="courses"
    d="M-70 -92l-8 28M-48 -88l-4 20M-24 -92l-3 32M0 -84v28M24 -92l3 26M46 -86l6 30M68 -92l9 30"
  />
}

view UpsweptEaves(paint: Paint) {
  <path
    d="M-106 -84Q-96 -50 -70 -52H70Q96 -50 106 -84Q58 -68 52 -112L66 -138Q0 -100 -66 -138L-52 -112Q-58 -68 -106 -84Z"
    fill={paint.tiles}
    stroke="#54402f"
    stroke-width="3"
  />
  <path
    class="courses"
    d="M-38 -118q-2 44 -24 62M-19 -116q0 40 -11 60M0 -115v59M19 -116q0 40 11 60M38 -118q2 44 24 62"
  />
}
