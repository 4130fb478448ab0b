// Puts scenes and clues into words.
import ./rules/grid { Offset }
import ./rules/records { Border }
import ./rules/scenes { Scene, Sight }

const waking_hour = 7

pub fn time_after(miles: Int) -> Text {
  hour = waking_hour + miles
  if hour < 12 { "{hour} a.m." } else if hour == 12 { "Noon" } else { "{hour - 12} p.m." }
}

table border_label(border: Border) -> Str {
  :open      => "Open country"
  :river     => "A river"
  :mountains => "Mountains"
  :shore     => "The shore"
}

pub fn sight_label(sight: Sight) -> Text {
  match sight {
    :custom(custom) => custom.label()
    :border(side, border) => "{border_label(border)} to the {side.name}"
  }
}

// What she writes under a sketch, before she has looked it up.
pub fn sight_noun(sight: Sight) -> Text {
  match sight {
    :custom(:roof(_)) => "A roof"
    :custom(:crop(_)) => "A crop"
    :custom(:fence(_)) => "A fence"
    :custom(:ending(_)) => "A village"
    :border(_, _) => sight_label(sight)
  }
}

pub fn whereabouts(offset: Offset) -> Text {
  // A saved tick may have the least Int, whose size is too large for another.
  (south, east) = (i128(offset.south), i128(offset.east))
  (down, across) = (max(south, -south), max(east, -east))
  districts = if down + across == 1 { "district" } else { "districts" }
  north_or_south = if offset.south < 0 { "north" } else { "south" }
  east_or_west = if offset.east < 0 { "west" } else { "east" }
  match (down, across) {
    (0, 0) => "Where she woke"
    (0, _) => "{across} {districts} {east_or_west}"
    (_, 0) => "{down} {districts} {north_or_south}"
    else => "{down} {north_or_south}, {across} {east_or_west}"
  }
}

// This never names a custom, since matching one to the atlas is the player's job.
pub fn narration(scene: Scene) -> Str {
  match scene.sights[scene.sights.size - 1] {
    :border(_, :open) => "Only a line of stones marks this border."
    :border(_, :river) => "A bridge. The river is the border here."
    :border(_, :mountains) => "The border runs over a mountain pass."
    :border(_, :shore) => "The road ends at the shore."
    :custom(:ending(_)) => "A village, with its name on a board."
    :custom(_) if scene.sights.size > 1 => "A farm, with plenty to sketch."
    :custom(:roof(_)) => "A cottage. She studies its roof."
    :custom(:crop(_)) => "Fields. What do they grow here?"
    :custom(:fence(_)) => "Sheep are the same everywhere. Fences aren't."
  }
}

expect [0, 5, 12].map(time_after) == ["7 a.m.", "Noon", "7 p.m."]
expect whereabouts(Offset { east: -2 }) == "2 districts west"
expect whereabouts(Offset { south: 1 }) == "1 district south"
expect whereabouts(Offset { east: 1, south: -1 }) == "1 north, 1 east"
