// The picture of one scene. Its sky is left empty unless it's given a color, since the road draws
// its own behind it.
import ../backdrop { Backdrop }
import ../drawing { moved_to }
import ../rules/scenes { Scene }
import ./borders { Borderland }
import ./ground { Hills, Meadow, Roads }
import ./houses { House }
import ./ornaments { Decoration }
import ./rows { CropRow, FenceRow, tile_width }
import ./sketch { VillageSign }
import ./staging { Prop, height, props_for, width }

pub view Landscape(scene: Scene, seed: Int, sky: Literal? = none) {
  live variety = seed + scene.spot.miles().0 * 3 + scene.spot.miles().1 * 11
  live props = props_for(scene, seed)

  <svg viewBox="0 0 {width} {height}" aria-hidden="true">
    if sky is some(color) { <Backdrop color={color}/> }
    if scene.sights is [:border(side, border)] {
      <Borderland side={side} border={border} variety={@variety}>
        for i, prop in @props key i { <Standing prop={prop}/> }
      </Borderland>
    } else {
      <Hills variety={@variety}/>
      <Meadow variety={@variety}/>
      <Roads stretch={scene.spot.stretch}/>
      for i, prop in @props key i { <Standing prop={prop}/> }
    }
  </svg>
}

view Standing(prop: Prop) {
  <g class="prop" transform="{moved_to(prop.at)} scale({prop.scale.to_fixed(3)})">
    match prop.thing {
      :house(roof) => <House roof={roof} variety={prop.variety}/>
      :crop_row(crop, tiles) => {
        <rect y="-25" width={tiles * tile_width} height="31" rx="12" fill="#a98c5c"/>
        <rect y="-4" width={tiles * tile_width} height="10" rx="5" fill="#8d7048"/>
        <CropRow crop={crop} tiles={tiles}/>
      }
      :fence_row(fence, tiles) => <FenceRow fence={fence} tiles={tiles}/>
      :sign(name) => <VillageSign name={name}/>
      :ornament(ornament) => <Decoration ornament={ornament} variety={prop.variety}/>
    }
  </g>
}
