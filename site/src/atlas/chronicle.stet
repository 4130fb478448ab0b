// Plays back how the customs on a plate spread from their birthplaces.
import icons { Icon }
import ../game
import ../rules/customs { Topic }
import ../rules/grid { Cell }
import ./bookmark
import ./plates { legend }

const time_per_decade = 700ms

var year = 0

pub action play(topic: Topic) {
  restart if running

  last_year = legend(game.country, topic).flat_map(history => history.years.values()).max() else 0
  for decade in 0..=last_year by 10 {
    @year = decade
    await sleep(time_per_decade)
  }
}

// Whether, in the year that's showing, none of the plate's customs has got this far.
pub fn is_unreached(topic: Topic, cell: Cell) -> Bool {
  arrivals = legend(game.country, topic).filter_map(history => history.years.get(cell))
  play.running and arrivals.all(years => years > @year)
}

pub view ChronicleButton() {
  live marks = (game.day.ticks(), game.day.crossed_out)

  task stop_when_the_map_changes {
    restart on bookmark.plate, game.stage, @marks

    play.stop()
  }

  <button
    class="chronicle plain"
    on.click={
      bookmark.hold()
      play(bookmark.plate)
    }
  >
    <Icon name={icons.history}/>
    if play.running { "Year {@year}" } else { "Watch them spread" }
  </button>
}
