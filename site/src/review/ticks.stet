// After the guess: how her ticks turned out.
import ../game
import ../rules/marking { mark }
import ../unbroken { Unbroken }
import ../wording { whereabouts }
import ./findings { comment_on }
import ./replay

pub view MarkedTicks() {
  live notebook = replay.deductions.map(deduction => deduction.clue)

  if not game.day.ticks().is_empty() {
    <h3>"Her ticks"</h3>
    <ul class="ticks">
      for i, tick in game.day.ticks() key i {
        marking = mark(tick, @notebook)
        <li class.right={marking == :right} class.mistaken={marking is :mistaken(_)}>
          <i>"{whereabouts(tick.offset)}: "</i>
          <Unbroken text={comment_on(tick.sight, marking)}/>
        </li>
      }
    </ul>
  }
}
