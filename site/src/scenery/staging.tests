import ../invention/country { invent }
import ../rules/customs { Ending }
import ../rules/grid { Bearing }
import ../rules/scenes { Sight, walk }

fn pictured(prop: Prop) -> Sight? {
  custom: Custom = match prop.thing {
    :house(roof) => :roof(roof)
    :crop_row(crop, _) => :crop(crop)
    :fence_row(fence, _) => :fence(fence)
    :sign(name) => :ending(try Ending.all.first_where(it => name.ends_with(it.name)))
    :ornament(_) => return none
  }

  :custom(custom)
}

test "a picture has each of its scene's customs well inside it, and no others" (
  number: u32,
  way: Bearing,
) {
  country = invent(number)
  for scene in walk(country, country.cells()[Int(number) % 44], [way]) {
    props = props_for(scene, number)
    in_view = props.filter(
      prop => 90.0 < prop.at.x < width - 90.0 or prop.thing is :crop_row(_, _) | :fence_row(_, _)
    )
    expect scene.sights.all(sight => in_view.filter_map(pictured).has(sight))
    expect props.filter_map(pictured).all(sight => scene.sights.has(sight))
  }
}
