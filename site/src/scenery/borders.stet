// What the road meets at the edge of a district.
import ../drawing { Point }
import ../rules/grid { Bearing }
import ../rules/records { Border }
import ./ground { Hills, Meadow, Roads }
import ./landmarks { Boat, BoundaryStone, Lighthouse, Pine, Reeds }

const water: Literal = "#6fb0cf"
const sand: Literal = "#f1e2b6"

// Whether a plant at this point would be clear of the water that's drawn below.
pub fn is_dry(at: Point, side: Bearing, border: Border) -> Bool {
  match (border, side) {
    (:river, :east | :west) => (at.x - 480.0).abs() > 140.0
    (:river, _) => at.y < 312.0 or at.y > 425.0
    (:shore, :north) => at.y > 430.0
    (:shore, :south) => at.y < 320.0
    (:shore, :east) => at.x < 460.0
    (:shore, :west) => at.x > 500.0
    else => true
  }
}

// The children are the plants, which go in front of the ground and behind the landmarks.
pub view Borderland(side: Bearing, border: Border, variety: Int, children: view()) {
  <g class="border-{border.name} side-{side.name}" stroke-linecap="round" stroke-linejoin="round">
    match border {
      :mountains => <Mountains/>
      :shore if side != :south => <OpenSea side={side}/>
      else => <Hills variety={variety}/>
    }
    <Meadow variety={variety}/>
    if border == :river { <River side={side}/> }
    <Roads stretch={:border(side)}/>
    children()
    match border {
      :open => <LineOfStones side={side}/>
      :river => <Bridge side={side}/>
      :mountains => <Pines/>
      :shore => <Shore side={side}/>
    }
  </g>
}

view LineOfStones(side: Bearing) {
  if side is :east | :west {
    for y in [284, 300, 322, 352, 392, 442] {
      <BoundaryStone x={500 + (y - 262) * 2 / 3} y={y}/>
    }
  } else {
    for x in [60, 205, 350, 610, 755, 900] { <BoundaryStone x={x} y={420}/> }
  }
}

view Mountains() {
  <path d="M250 270L390 130L440 178L520 96L600 170L720 270Z" fill="#b4bfd2"/>
  <path d="M520 96L556 130l-22 -4l-12 16l-14 -16l-20 3Z" fill="#f4f6fa"/>
  <path
    d="M0 270V226L70 130L110 150L210 26L290 130L330 140L470 270ZM490 270L610 150L650 156L760 44L840 140L890 124L960 226V270Z"
    fill="#7f8ba6"
  />
  <path
    d="M210 26L290 130L330 140L470 270H250L270 190L215 130ZM760 44L840 140L890 124L960 226V270H780L800 200L755 130Z"
    fill="#9ba5ba"
  />
  <path
    d="M210 26L264 96l-26 -10l-14 26l-20 -26l-22 16l-4 -18l-22 9ZM760 44L810 104l-26 -8l-14 22l-16 -24l-22 14l-2 -14l-28 9Z"
    fill="#fdfdff"
  />
}

view Pines() {
  for i in 0..22 {
    y = 272 + i * i / 3
    away = 50 + (y - 262) + i * 137 % 330
    <Pine x={if i % 2 == 0 { 480 - away } else { 480 + away }} y={y}/>
  }
}

view Ripples(path: Str) {
  <path class="ripples" d={path} fill="none" stroke="#fff" stroke-width="2.5" opacity="0.55"/>
}

view River(side: Bearing) {
  if side is :east | :west {
    <path
      d="M500 264C420 280 560 300 450 340S400 440 365 530H605C570 450 500 400 545 345S470 284 518 264Z"
      fill={water}
      stroke="#d7dcae"
      stroke-width="4"
    />
    <Ripples path="M492 326h30M460 356h36M490 380h24M440 400h44"/>
  } else {
    <path
      d="M0 326Q240 310 480 334T960 324V404Q720 424 480 402T0 408Z"
      fill={water}
      stroke="#d7dcae"
      stroke-width="4"
    />
    <Ripples path="M50 350h60M150 374h80M280 346h50M620 366h70M730 390h50M840 356h70"/>
  }
}

view Bridge(side: Bearing) {
  <g fill="#d2a688" stroke="#97705a" stroke-width="3">
    if side is :east | :west {
      <path d="M350 446v-18Q480 400 610 428v18ZM335 524v-42Q480 468 625 482v42Z"/>
      <path d="M378 524a30 30 0 0 1 60 0m8 0a34 34 0 0 1 68 0m8 0a30 30 0 0 1 60 0" fill="#4a86a6"/>
    } else {
      <path d="M408 424v-34Q420 316 449 306h7v16L426 424ZM554 424v-34Q542 316 513 306h-7v16L536 424Z"/>
      <path d="M405 426v-42h22v42ZM535 426v-42h22v42Z"/>
    }
  </g>
  for (x, y) in [(330, 416), (640, 424), (668, 420)] key x { <Reeds x={x} y={y}/> }
}

fn mirror(side: Bearing) -> Str? {
  if side == :west { "translate(960 0) scale(-1 1)" } else { none }
}

view OpenSea(side: Bearing) {
  <rect y="240" width="960" height="30" fill={water}/>
  if side != :north {
    <path
      transform={mirror(side)}
      d="M0 226C140 226 200 190 320 200S480 250 580 263H0Z"
      fill="#a3c0b2"
    />
  }
}

view Shore(side: Bearing) {
  match side {
    :north => {
      <path d="M0 300H960V408Q720 436 480 414T0 420Z" fill={sand}/>
      <Water edge="M-5 372Q240 344 480 368T965 350" rest="V250H-5Z"/>
      <Ripples path="M90 280h50M330 300h70M180 330h80M520 272h40M560 334h90M850 290h50"/>
      <Boat x={260} y={300}/>
      <Lighthouse x={780} y={400}/>
    }
    :south => {
      <path d="M0 330C300 330 280 440 480 440S660 330 960 330V520H0Z" fill={sand}/>
      <Water edge="M-5 360C270 360 240 492 480 492S690 360 965 360" rest="V525H-5Z"/>
      <Ripples path="M30 400h60M200 490h70M40 500h60M730 470h80M840 420h70M860 500h50"/>
      <Boat x={130} y={460}/>
      <Lighthouse x={760} y={366}/>
    }
    :east | :west => <g transform={mirror(side)}>
      <path d="M540 262C600 300 480 340 520 400S500 480 520 520H960V262Z" fill={sand}/>
      <Water edge="M575 263C660 300 560 340 610 400S600 480 640 525" rest="H965V255H575Z"/>
      <Ripples path="M680 280h40M860 300h50M660 372h60M820 400h80M700 450h70M780 496h70"/>
      <Boat x={790} y={340}/>
      <Lighthouse x={330} y={390}/>
    </g>
  }
}

view Water(edge: Str, rest: Str) {
  <path d="{edge}{rest}" fill={water}/>
  <path d={edge} fill="none" stroke="#f6fbfa" stroke-width="7"/>
}
