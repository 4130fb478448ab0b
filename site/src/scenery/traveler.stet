// The traveler, who stays in the middle of the picture while the country goes by.
import ../rules/grid { Bearing }
import ./staging { height, width }

pub view Traveler(facing: Bearing, is_walking: Bool) {
  <svg viewBox="0 0 {width} {height}" class.walking={is_walking} aria-hidden="true">
    <g
      transform="translate(480 472) scale({if facing == :west { -1 } else { 1 }} 1)"
      stroke-linecap="round"
    >
      <ellipse rx="26" ry="5" fill="#3a2e26" opacity="0.2"/>
      <g class="figure" class.side-on={facing is :east | :west}>
        <path class="leg" d="M-5 -36V-3h3"/>
        <path class="leg other" d="M5 -36V-3h3"/>
        <path d="M25 0L28 -84" stroke="#6a4e35" stroke-width="3"/>
        <path d="M-10 -78H10Q16 -56 19 -28Q0 -22 -19 -28Q-16 -56 -10 -78" fill="#b8412f"/>
        <path d="M7 -72Q14 -56 25 -60" fill="none" stroke="#9c3426" stroke-width="7"/>
        <circle cx="27" cy="-60" r="3.6" fill="#e9b68f"/>
        <circle cy="-88" r="11.5" fill="#56341f"/>
        match facing {
          :north => <FromBehind/>
          :south => <FromTheFront/>
          :east | :west => <FromTheSide/>
        }
        <path d="M-11 -96q0 -14 11 -14t11 14Z" fill="#ecc86f"/>
        <path d="M-10 -99H10" stroke="#35596b" stroke-width="3.5"/>
        <ellipse cy="-95.5" rx="22" ry="3.4" fill="#d9ae52"/>
      </g>
    </g>
  </svg>
}

view FromBehind() {
  <rect x="-12" y="-73" width="24" height="29" rx="6" fill="#7c5b38"/>
  <path d="M-12 -74H12" stroke="#4f7484" stroke-width="9"/>
  <path d="M-5 -68v16M5 -68v16" stroke="#54402f" stroke-width="2"/>
}

view FromTheFront() {
  <circle cy="-87" r="8.5" fill="#e9b68f"/>
  <path d="M-3.5 -88h0M3.5 -88h0" stroke="#3a2e26" stroke-width="2.2"/>
  <path d="M-8 -77H8M4 -76l2 12" stroke="#f3e3b8" stroke-width="5"/>
  <rect x="-21" y="-62" width="17" height="22" rx="1.5" fill="#35596b"/>
  <path d="M-9 -72Q-22 -60 -16 -48" fill="none" stroke="#9c3426" stroke-width="7"/>
  <circle cx="-14" cy="-45" r="3.6" fill="#e9b68f"/>
}

view FromTheSide() {
  <rect x="-26" y="-74" width="17" height="29" rx="6" fill="#7c5b38"/>
  <circle cx="-19" cy="-77" r="6" fill="#4f7484"/>
  <circle cx="4" cy="-87" r="8" fill="#e9b68f"/>
  <path d="M8 -88h0" stroke="#3a2e26" stroke-width="2.2"/>
  <path d="M-7 -77H8" stroke="#f3e3b8" stroke-width="5"/>
}
