// How far the review has got.
import ../atlas/bookmark
import ../atlas/chronicle
import ../game
import ../rules/clues { deciding_clue, review }
import ../rules/grid { Cell }

const time_per_clue = 2600ms

var chosen: Size = 0

pub live deductions = review(game.country, game.scenes)
live decider = deciding_clue(@deductions)
pub live deciding_mile = @decider.map(index => game.first_seen(@deductions[index].clue).mile)
pub live position = min(@chosen, @deductions.size - 1)
pub live current = @deductions[@position]
pub live ruled_out = left_before(@position).filter(cell => not @current.remaining.has(cell))

pub fn left_before(index: Int) -> List<Cell> {
  if index == 0 { game.country.cells() } else { @deductions[index - 1].remaining }
}

pub fn pause_at(index: Size) {
  bookmark.hold()
  chronicle.play.stop()
  show(index)
}

fn show(index: Size) {
  @chosen = index
  if @current.clue.sight is :custom(custom) { bookmark.turn_to(custom.topic()) }
}

task play_through {
  run while game.day.is_over
  restart on game.number, game.morning

  bookmark.let_go()
  for index in 0..@deductions.size {
    if bookmark.is_held { return }
    show(index)
    if @decider == index { return }
    await sleep(time_per_clue)
  }
}
