// The sky, and the light that it casts, from dawn to dusk.
import ../backdrop { Backdrop }
import ../rules/day { daylight }
import ./staging { height, width }

pub table Light | zenith: Literal | horizon: Literal | cast: Literal | window: Literal {
  dawn          | "#8fb3d6"       | "#ffdcb0"        | "#fff6ec"     | "#4c5c66"
  morning       | "#84b9de"       | "#f4f0d6"        | "#fffaf0"     | "#4c5c66"
  noon          | "#74b4e2"       | "#dff0f0"        | "#ffffff"     | "#4c5c66"
  evening       | "#88add0"       | "#ffe2a6"        | "#fff2d8"     | "#4c5c66"
  sunset        | "#8188bd"       | "#ffb97d"        | "#fad8c2"     | "#ffd977"
  dusk          | "#4f5899"       | "#ff9f80"        | "#c4b4d2"     | "#ffe45c"
}

pub table light_after(miles: Int) -> Light {
  0..=1   => :dawn
  2..=3   => :morning
  4..=7   => :noon
  8..=9   => :evening
  10..=11 => :sunset
  else    => :dusk
}

pub view Sky(miles: Int) {
  live light = light_after(miles)

  // The sun rises in the east, which is on the right.
  live sun_angle = (22.0 + 152.0 * F64(miles) / F64(daylight)).to_radians()

  <svg viewBox="0 0 {width} {height}" aria-hidden="true">
    <linearGradient id="sky" x2="0" y2="1">
      <stop style.stop-color={@light.zenith}/>
      <stop offset="0.85" style.stop-color={@light.zenith} stop-opacity="0"/>
    </linearGradient>
    <Backdrop color={@light.horizon}/>
    <rect width={width} height="280" fill="url(#sky)"/>
    <g
      class="sun"
      style.translate="{(480.0 + 420.0 * @sun_angle.cos()).round()}px {(236.0 - 180.0 * @sun_angle.sin()).round()}px"
    >
      <circle r="58" opacity="0.16"/>
      <circle r="40" opacity="0.25"/>
      <circle r="25"/>
    </g>
    for i in 0..4 {
      <g class="cloud" style.animation-delay="{-25 - i * 58}s">
        <path
          transform="translate(0 {62 + i * 67 % 110}) scale({1.15 - 0.18 * F64(i)})"
          d="M-80 0q-4 -18 22 -18q6 -26 38 -20q22 -20 48 6q28 -6 32 16q24 0 24 16Z"
        />
      </g>
    }
  </svg>
}
