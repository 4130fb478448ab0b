// Plays back how the customs on a plate spread from their birthplaces.
import icons { Icon }
import ../game
import ../rules/customs { Topic }
import ../rules/grid { Cell }
import ./plates { legend }

const time_per_decade = 700ms

var year = 0

pub action play(topic: Topic) {
  restart if running

  last_year = legend(game.country, topic).flat_map(history => history.years.values()).max() else 0
  for decade in 0..=last_year by 10 {
    @year = decade
    await sleep(time_per_decade)
  }
}

// Whether, in the year that's showing, none of the plate's customs has got this far.
pub fn is_unreached(topic: Topic, cell: Cell) -> Bool {
  arrivals = legend(game.country, topic).filter_map(history => history.years.get(cell))
  play.running and arrivals.all(years => years > @year)
}

pub view ChronicleButton(topic: Topic, on.start) {
  live marks = (game.day.ticks(), game.day.crossed_out)

  task stop_when_the_map_changes {
    restart on topic, game.stage, @marks

    play.stop()
  }

  <button
    class="chronicle plain"
    on.click={
      on.start()
      play(topic)
    }
  >
    <Icon name={icons.history}/>
    if play.running { "Year {@year}" } else { "Watch them spread" }
  </button>
}
