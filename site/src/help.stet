// How to play, and the keys.
import widgets/dialog
import widgets/shortcuts { Command }
import ./atlas/bookmark
import ./game
import ./rules/customs { Topic }
import ./rules/day { daylight, full_marks, next_door_points, points_per_extra_mile }
import ./rules/grid { Bearing }
import ./rules/starts { short_walk }

type Shortcut = walk(Bearing) | hurry | plate(Topic)

const commands: List<Command<Shortcut>> = [
  Command { id: :walk(:north), label: "Walk north", keys: "n" },
  Command { id: :walk(:east), label: "Walk east", keys: "e" },
  Command { id: :walk(:south), label: "Walk south", keys: "s" },
  Command { id: :walk(:west), label: "Walk west", keys: "w" },
  Command { id: :hurry, label: "Turn Hurry on or off", keys: "h" },
  Command { id: :plate(:roofs), label: "Turn to roofs", keys: "1" },
  Command { id: :plate(:crops), label: "Turn to crops", keys: "2" },
  Command { id: :plate(:fences), label: "Turn to fences", keys: "3" },
  Command { id: :plate(:names), label: "Turn to names", keys: "4" },
]

var listener = shortcuts.Listener()

pub fn handle_key(key: KeyEvent) {
  match @listener.press(key, commands) {
    some(:walk(bearing)) => game.step(bearing)
    some(:hurry) => if not key.repeat { game.toggle_hurry() }
    some(:plate(topic)) => bookmark.pick_plate(topic)
    none => {}
  }
}

pub view Help(on.close) {
  <dialog.Dialog class="help" aria-label="How to play" on.close={on.close()}>
    <h2 tabindex="-1" autofocus>"How to play"</h2>
    <p>
      "Find the district where the traveler woke. There's always a walk of {short_walk} miles or"
      " less that shows enough to be sure, and she can go {daylight} before dark."
    </p>
    <p>
      <b>"Customs. "</b>
      "Each district has one shape of roof, one crop, one kind of fence and one ending for its"
      " village's name. Each custom was born at a ring on the map, and spread from there, slowed by"
      " rivers and mountains. Trees, sheep and the colors of houses mean nothing."
    </p>
    <p>
      <b>"Borders. "</b>
      "It's two miles from a crossroads to a border, where she finds a river, mountains, the shore"
      " or open country. What she sees beyond it goes on another page of her notebook, such as"
      " “1 district south”."
    </p>
    <p>
      <b>"Hurry. "</b>
      "With this switch on, one press takes her to the next crossroads or border. Each mile still"
      " takes an hour and counts toward her points, but she doesn't see or sketch one that she"
      " hurries past."
    </p>
    <p>
      <b>"Ticks. "</b>
      "Each page has its own. Pick a page in the atlas, or press a custom's sketch, and tick that"
      " custom in the legend. Press a border's sketch to tick or untick it. A district fades if any"
      " tick would be false had she woken there. With a pin placed, the map outlines the district"
      " that the page would be. Ticks are free, and the review marks each one right, mistaken or"
      " unseen. By keyboard, Tab goes to each of these, and Enter or Space presses it."
    </p>
    <p>
      <b>"Points. "</b>
      "The right district earns {full_marks}, less {points_per_extra_mile} for each mile after the"
      " first {short_walk}. One that shares a border with it earns {next_door_points}."
    </p>
    <shortcuts.Sheet commands={commands}/>
    <footer><button class="primary" on.click={on.close()}>"Back to the road"</button></footer>
  </dialog.Dialog>
}
