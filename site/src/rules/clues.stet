// The notebook, and what can be worked out from it.
import json { Json }
import ./grid { Bearing, Cell, Offset }
import ./records { Country }
import ./scenes { Scene, Sight, agrees_with_atlas, could_see, walk }

// A sight, and which district it was in, counted from where she woke. The notebook has a page for
// each offset.
pub data Clue { offset: Offset, sight: Sight }
pub Clue is Json

// Two things that one page could have in the same place. This is for the claims alone.
pub spec fn are_rivals(a: Clue, b: Clue) -> Bool {
  a.offset == b.offset and a.sight != b.sight and match (a.sight, b.sight) {
    (:custom(:roof(_)), :custom(:roof(_))) | (:custom(:crop(_)), :custom(:crop(_))) => true
    (:custom(:fence(_)), :custom(:fence(_))) | (:custom(:ending(_)), :custom(:ending(_))) => true
    (:border(side, _), :border(other_side, _)) => side == other_side
    else => false
  }
}

// Whether both are on one page, and about the same plate or the same side.
pub fn Clue.answers(self, other: Clue) -> Bool {
  claim result == (self == other or are_rivals(self, other))

  @offset == other.offset and match (@sight, other.sight) {
    (:custom(mine), :custom(theirs)) => mine.topic() == theirs.topic()
    (:border(mine, _), :border(theirs, _)) => mine == theirs
    else => false
  }
}

pub fn shows(scene: Scene, clue: Clue) -> Bool {
  scene.spot.offset == clue.offset and scene.sights.has(clue.sight)
}

// By the time that any clue is in view, she has seen all those that are listed before it.
spec fn are_in_order(clues: [Clue], scenes: [Scene]) -> Bool {
  every later in 0..clues.size {
    every earlier in 0..later {
      every mile in 0..scenes.size {
        if shows(scenes[mile], clues[later]) {
          any sooner in 0..=mile { shows(scenes[sooner], clues[earlier]) }
        }
      }
    }
  }
}

// The clues have all of the `finished` scenes, and nothing from those that she hasn't `reached`.
spec fn is_noted_so_far(clues: [Clue], scenes: [Scene], finished: Int, reached: Int) -> Bool {
  are_in_order(clues, scenes)
    and every mile in 0..finished {
      every sight in scenes[mile].sights {
        clues.has(Clue { offset: scenes[mile].spot.offset, sight })
      }
    }
    and every clue in clues {
      any mile in 0..reached { shows(scenes[mile], clue) }
    }
}

// All that came into view, in the order that it first did.
pub fn noted(scenes: [Scene]) -> List<Clue> {
  claim every clue in result {
    any scene in scenes { shows(scene, clue) }
  }

  claim every scene in scenes {
    every sight in scene.sights { result.has(Clue { offset: scene.spot.offset, sight }) }
  }

  claim every later in 0..result.size {
    every earlier in 0..later { result[earlier] != result[later] }
  }

  claim are_in_order(result, scenes)

  var clues = List<Clue>()
  for mile, scene in scenes {
    for sight in scene.sights {
      invariant is_noted_so_far(clues, scenes, mile, mile + 1)

      clue = Clue { offset: scene.spot.offset, sight }
      if not clues.has(clue) { clues.push(clue) }
    }
  }

  clues
}

fn fits(country: Country, home: Cell, clues: [Clue]) -> Bool {
  claim result == every clue in clues { could_see(country, home, clue.offset, clue.sight) }

  clues.all(clue => could_see(country, home, clue.offset, clue.sight))
}

// The districts where she might have woken, going only by these clues and the atlas.
pub fn candidates(country: Country, clues: [Clue]) -> List<Cell> {
  claim every cell in result { country.cells().has(cell) and fits(country, cell, clues) }
  claim every cell in country.cells() {
    if fits(country, cell, clues) { result.has(cell) }
  }

  country.cells().filter(cell => fits(country, cell, clues))
}

// A clue, and the districts that fit it and all those before it.
pub data Deduction { clue: Clue, remaining: List<Cell> }

// How each thing that she saw narrowed the map. It isn't told where she woke.
pub fn review(country: Country, scenes: [Scene]) -> List<Deduction> {
  spec notebook = noted(scenes)
  claim result.size == notebook.size
  claim every i in 0..result.size {
    result[i].clue == notebook[i] and result[i].remaining == candidates(country, notebook[..i + 1])
  }

  clues = noted(scenes)
  List.filled_by(clues.size, i => {
    Deduction { clue: clues[i], remaining: candidates(country, clues[..i + 1]) }
  })
}

// Which clue first left just one district, if any did.
pub fn deciding_clue(deductions: [Deduction]) -> Size? {
  claim (result is none) == every step in deductions { step.remaining.size != 1 }
  claim if result is some(index) {
    deductions[index].remaining.size == 1
      and every earlier in 0..index { deductions[earlier].remaining.size != 1 }
  }

  deductions.find_where(step => step.remaining.size == 1)
}

// Nothing that she sees can rule out the district where she really woke. `walk` and `Day.scenes`
// both claim that their scenes agree with the atlas, so that holds however she walks or hurries.
pub proof fn never_misleads(country: Country, home: Cell, scenes: [Scene]) {
  require country.cells().has(home)
  require every scene in scenes { agrees_with_atlas(scene, country, home) }
  claim every step in review(country, scenes) { step.remaining.has(home) }
}

// A district can't be ruled out by a notebook that could have been filled there.
pub proof fn stays_a_candidate(country: Country, home: Cell, moves: [Bearing], notebook: [Clue]) {
  require country.cells().has(home)
  claim if notebook == noted(walk(country, home, moves)) { candidates(country, notebook).has(home) }

  prove every clue in noted(walk(country, home, moves)) {
    could_see(country, home, clue.offset, clue.sight)
  }
}
