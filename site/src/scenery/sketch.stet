// Small pictures for the atlas and the notebook. They use the scenery's own drawings, so a thing
// looks the same in all three.
import ../rules/customs { Custom }
import ./houses { House }
import ./rows { CropRow, FenceRow }

pub view VillageSign(name: Str) {
  <g class="village-sign">
    <path d="M-58 0V-84M58 0V-84" stroke="#54402f" stroke-width="7" stroke-linecap="round"/>
    <rect
      x="-86"
      y="-78"
      width="172"
      height="46"
      rx="7"
      fill="#fffcf2"
      stroke="#a63d2f"
      stroke-width="4"
    />
    <text y="-45" text-anchor="middle" font-size="29" font-weight="600" fill="#3a2e26">{name}</text>
  </g>
}

pub view CustomSketch(custom: Custom, village_stem: Str = "…") {
  <svg class="sketch" viewBox="-100 -124 200 130" aria-hidden="true">
    match custom {
      :roof(roof) => <g transform="scale(0.78)"><House roof={roof} variety={3}/></g>
      :crop(crop) => <g transform="translate(-90 -8)"><CropRow crop={crop} tiles={3}/></g>
      :fence(fence) => <g transform="translate(-84 -16) scale(1.4)">
        <FenceRow fence={fence} tiles={2}/>
      </g>
      :ending(ending) => <g transform="translate(0 -8) scale(1.1)">
        <VillageSign name="{village_stem}{ending.name}"/>
      </g>
    }
  </svg>
}
