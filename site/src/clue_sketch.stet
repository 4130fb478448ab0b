import ./game
import ./rules/clues { Clue }
import ./scenery/sketch { Sketch }

// Her sketch of a clue. A village's sign has the whole name, as she first saw it.
pub view ClueSketch(clue: Clue) {
  live village_stem = game.first_seen(clue).scene.village_stem

  <Sketch sight={clue.sight} village_stem={@village_stem}/>
}
