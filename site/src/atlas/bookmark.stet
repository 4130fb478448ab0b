// Where the atlas is open. The player, her notebook and the review all turn it.
import ../game
import ../rules/customs { Topic }
import ../rules/grid { Offset }

pub var plate = Topic.roofs
var picked_page = Offset {}

// While the player holds the atlas where it is, the review doesn't move on by itself.
pub var is_held = false

// The page of the notebook that's being ticked. A pick can outlast its page, if the day starts over
// in another tab.
pub live page = if game.pages.has(@picked_page) { @picked_page } else { Offset {} }

// Each day starts where she woke, with the atlas open at the first thing that she sees.
task start_the_day {
  restart on game.number, game.morning

  @picked_page = Offset {}
  if game.scenes[0].sights[0] is :custom(custom) { turn_to(custom.topic()) }
}

pub fn turn_to(topic: Topic) { @plate = topic }

// This is the player's own choice, by a tab or a key.
pub fn pick_plate(topic: Topic) {
  hold()
  turn_to(topic)
}

pub fn pick_page(offset: Offset) { @picked_page = offset }

pub fn hold() { @is_held = true }
pub fn let_go() { @is_held = false }
