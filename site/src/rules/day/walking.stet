// Where she can walk, where she went and what she saw.
part of day

pub fn Day.can_step(self, bearing: Bearing, country: Country, home: Cell) -> Bool {
  claim result
    == (not @is_over and @moves.size < 12 and keeps_to_roads(@moves + [bearing], country, home))

  if @is_over or @moves.size >= daylight { return false }
  moves = @moves + [bearing]
  walk(country, home, moves).size > moves.size
}

// Where she was after each mile, whether or not she stopped there.
pub fn Day.route(self, country: Country, home: Cell) -> List<Spot> {
  spec walked = walk(country, home, @moves)
  claim result.size == walked.size
  claim every mile in 0..result.size { result[mile] == walked[mile].spot }

  walk(country, home, @moves).map(scene => scene.spot)
}

// A scene that came into view, and how many miles she had walked by then.
pub data Stop { key mile: Size, scene: Scene }

// She stops where she wakes, and then at each mile that she doesn't hurry past.
pub fn Day.stops(self, country: Country, home: Cell) -> List<Stop> {
  spec walked = walk(country, home, @moves)
  claim every stop in result {
    stop.mile < walked.size and not @hurried_past.has(stop.mile) and stop.scene == walked[stop.mile]
  }

  claim every mile in 0..walked.size {
    @hurried_past.has(mile) or any stop in result { stop.mile == mile }
  }

  claim every i in 1..result.size { result[i - 1].mile < result[i].mile }

  var stops = List<Stop>()
  for mile, scene in walk(country, home, @moves) {
    if not @hurried_past.has(mile) { stops.push(Stop { mile, scene }) }
  }

  stops
}

// All that came into view.
pub fn Day.scenes(self, country: Country, home: Cell) -> List<Scene> {
  spec walked = walk(country, home, @moves)
  spec stops = @stops(country, home)
  claim result.size == stops.size
  claim every i in 0..result.size { result[i] == walked[stops[i].mile] }
  claim every scene in result { agrees_with_atlas(scene, country, home) }

  @stops(country, home).map(stop => stop.scene)
}

// Her notebook, and so the review, has all that she saw where she stopped, and nothing else.
pub proof fn notes_only_what_came_into_view(day: Day, country: Country, home: Cell, clue: Clue) {
  spec walked = walk(country, home, day.moves)

  claim noted(day.scenes(country, home)).has(clue)
    == any mile in 0..walked.size { not day.hurried_past.has(mile) and shows(walked[mile], clue) }
}
