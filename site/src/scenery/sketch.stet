// Small pictures for the atlas and the notebook. They use the scenery's own drawings, so a thing
// looks the same in all three.
import ../backdrop { Backdrop }
import ../rules/customs { Custom }
import ../rules/scenes { Sight }
import ./borders { Borderland }
import ./houses { House }
import ./rows { CropRow, FenceRow }

pub view VillageSign(name: Str) {
  <g class="village-sign">
    <path d="M-58 0V-84M58 0V-84" stroke="#54402f" stroke-width="7" stroke-linecap="round"/>
    <rect
      x="-86"
      y="-78"
      width="172"
      height="46"
      rx="7"
      style.fill="var(--cream)"
      stroke="#a63d2f"
      stroke-width="4"
    />
    <text y="-45" text-anchor="middle" font-size="29" font-weight="600" fill="#3a2e26">{name}</text>
  </g>
}

pub view Sketch(sight: Sight, village_stem: Str = "…") {
  match sight {
    :custom(custom) => <svg class="sketch" viewBox="-100 -124 200 130" aria-hidden="true">
      <Backdrop color="var(--cream)"/>
      <Specimen custom={custom} village_stem={village_stem}/>
    </svg>
    :border(side, border) => <svg
      class="sketch vignette"
      viewBox={if border == :mountains { "60 0 840 480" } else { "240 220 480 300" }}
      preserveAspectRatio="xMidYMid slice"
      aria-hidden="true"
    >
      <Backdrop color="var(--pale-sky)"/>
      <Borderland side={side} border={border} variety={0}/>
    </svg>
  }
}

view Specimen(custom: Custom, village_stem: Str) {
  match custom {
    :roof(roof) => <g transform="scale(0.78)"><House roof={roof} variety={3}/></g>
    :crop(:hops) => <g transform="translate(-90 -8)"><CropRow crop={:hops} tiles={3}/></g>
    :crop(crop) => <g transform="translate(-90 -8) scale(1.5)"><CropRow crop={crop} tiles={2}/></g>
    :fence(fence) => <g transform="translate(-90 -12) scale(1.5)">
      <FenceRow fence={fence} tiles={2}/>
    </g>
    :ending(ending) => <g transform="translate(0 -8) scale(1.1)">
      <VillageSign name="{village_stem}{ending.name}"/>
    </g>
  }
}
