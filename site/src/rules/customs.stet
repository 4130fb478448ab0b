// The things that differ from one district to another.
import json { Json }

pub table Roof | label: Str {
  steep        | "Steep gables"
  thatched     | "Round thatch"
  stepped      | "Crow steps"
  mansard      | "Mansards"
  bell         | "Bell gables"
  upswept      | "Upswept eaves"
}

pub table Crop | label: Str {
  wheat        | "Wheat"
  sunflowers   | "Sunflowers"
  vines        | "Vines"
  lavender     | "Lavender"
  hops         | "Hops"
  pumpkins     | "Pumpkins"
}

pub table Fence | label: Str {
  picket        | "Pickets"
  drystone      | "Stone walls"
  wattle        | "Wattle"
  hedge         | "Hedgerows"
  crossed       | "Crossed rails"
  slanted       | "Slanted poles"
}

// How a village's name ends.
pub type Ending = wick | ovo | essa | holm | ac | uri

// The atlas has a plate for each topic.
pub table Topic | title: Str {
  roofs         | "Roofs"
  crops         | "Crops"
  fences        | "Fences"
  names         | "Names"
}

pub type Custom = roof(Roof) | crop(Crop) | fence(Fence) | ending(Ending)

pub Roof is Json
pub Crop is Json
pub Fence is Json
pub Ending is Json
pub Custom is Json

pub fn Custom.topic(self) -> Topic {
  match self {
    :roof(_) => :roofs
    :crop(_) => :crops
    :fence(_) => :fences
    :ending(_) => :names
  }
}

pub fn Custom.label(self) -> Text {
  match self {
    :roof(roof) => roof.label
    :crop(crop) => crop.label
    :fence(fence) => fence.label
    :ending(ending) => "Names in -{ending.name}"
  }
}
