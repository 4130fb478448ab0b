// The dark colors of the crops and fences. An automatic dark theme makes those pale in a pattern,
// unless they come from a gradient, so each is a gradient of one color, as in `fill="url(#hedge)"`.
table Pigment        | color: Literal {
  wheat_edge         | "#b98a2e"
  sunflower_stalk    | "#4a7433"
  sunflower_leaf     | "#56853a"
  sunflower_seeds    | "#5d3a1c"
  trellis            | "#7b6446"
  vine_stock         | "#5b4029"
  vine_leaf          | "#5c8c3c"
  young_vine_leaf    | "#7aa74b"
  grapes             | "#562c63"
  lavender_stalk     | "#66856a"
  lavender           | "#7a5cb8"
  hop_pole           | "#6b573d"
  hop_leaf           | "#41753b"
  pumpkin            | "#e0751f"
  pumpkin_runner     | "#44702f"
  pumpkin_leaf       | "#4f8038"
  young_pumpkin_leaf | "#649444"
  pumpkin_rib        | "#bd5a14"
  pumpkin_stem       | "#4a5a26"
  picket_edge        | "#9c917a"
  wall_gaps          | "#6b675f"
  wattle_stake       | "#5e4328"
  wattle_rod         | "#96703f"
  hedge              | "#35633a"
  hedge_leaf         | "#57894b"
  rail               | "#a67b4b"
  top_rail           | "#b98d59"
  rail_post          | "#6d4c2c"
  pole               | "#8b7c68"
  pole_stake         | "#574939"
}

pub view Pigments() {
  for pigment in Pigment.all {
    <linearGradient id={pigment.name} gradientUnits="userSpaceOnUse">
      <stop style.stop-color={pigment.color}/>
    </linearGradient>
  }
}
