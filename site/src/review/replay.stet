// How far the review has got.
import ../atlas/atlas
import ../atlas/chronicle
import ../game
import ../rules/clues { deciding_clue, review }
import ../rules/grid { Cell }

const time_per_clue = 2600ms

var chosen: Size = 0
var is_paused = false

pub live deductions = review(game.country, game.scenes)
pub live decider = deciding_clue(@deductions)
pub live position = min(@chosen, @deductions.size - 1)
pub live current = @deductions[@position]
pub live ruled_out = left_before(@position).filter(cell => not @current.remaining.has(cell))

pub fn left_before(index: Int) -> List<Cell> {
  if index == 0 { game.country.cells() } else { @deductions[index - 1].remaining }
}

// Once the player picks a clue or a plate, the review stops moving on by itself.
pub fn pause() { @is_paused = true }

pub fn pause_at(index: Size) {
  pause()
  chronicle.play.stop()
  show(index)
}

fn show(index: Size) {
  @chosen = index
  if @current.clue.sight is :custom(custom) { atlas.turn_to(custom.topic()) }
}

task play_through {
  run while game.day.is_over
  restart on game.number, game.morning

  @is_paused = false
  for index in 0..@deductions.size {
    if @is_paused { return }
    show(index)
    if @decider == index { return }
    await sleep(time_per_clue)
  }
}
