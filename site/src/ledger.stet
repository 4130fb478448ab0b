// The score for the whole tour.
import browser
import fields
import extra/data_table
import widgets/dialog
import widgets/toasts
import ./game
import ./rules/day { Verdict, full_marks }
import ./rules/scenes { walk }
import ./scenery/landscape { Landscape }

data Entry { morning: Int, woke_in: Text, pinned: Text, miles: Int, points: Int }
Entry is fields.Fields

var is_open = false

live finished_days = game.tour.finished_days()

live entries = List.filled_by(@finished_days.size, morning => {
  (day, home) = (@finished_days[morning], game.starts[morning].home)
  Entry {
    morning: morning + 1,
    woke_in: game.country.name_of(home),
    pinned: game.country.name_of(day.pin else panic("a day ended without a pin")),
    miles: day.moves.size,
    points: day.points(home),
  }
})

live total = @entries.sum(entry => entry.points)

table title_for(points: Int) -> Str {
  480..=500 => "Cartographer Royal"
  380..=479 => "Surveyor of the Provinces"
  250..=379 => "Seasoned Rambler"
  100..=249 => "Day Tripper"
  else      => "Happily Lost"
}

pub fn open() { @is_open = true }

task close_on_leaving {
  restart on game.stage

  @is_open = false
}

pub action copy_link() {
  skip if running

  was_copied = await Clipboard.write(Window.address())
  toasts.show(
    if was_copied {
      "Link copied. A friend will wake in the same five places."
    } else {
      "This browser wouldn't copy the link. You can share the page's address instead."
    }
  )
}

fn verdict_on(morning: Size) -> Verdict? {
  (try @finished_days.get(morning)).verdict(game.starts[morning].home)
}

pub view Progress() {
  <p class="progress">
    for morning in 0..game.starts.size {
      verdict = verdict_on(morning)
      <i
        class.found={verdict == :found}
        class.next-door={verdict == :next_door}
        class.lost={verdict == :lost}
      ></i>
    }
    <span>"Morning {game.morning + 1} of {game.starts.size} · {@total} points"</span>
  </p>
}

pub view Ledger() {
  if @is_open and @entries.size == game.starts.size {
    <dialog.Dialog class="ledger" aria-label="The tour" on.close={@is_open = false}>
      <hgroup>
        <p>"Five mornings in {game.country.name}"</p>
        <h2>{title_for(@total)}</h2>
        <p class="total">"{@total} of {full_marks * game.starts.size} points"</p>
      </hgroup>
      <Postcards/>
      <Entries/>
      <footer>
        <button class="ghost" on.click={@is_open = false}>"Close"</button>
        <button on.click={copy_link()}>"Challenge a friend"</button>
        <button class="primary" on.click={game.visit_new_country()}>"Another country"</button>
      </footer>
    </dialog.Dialog>
  }
}

view Postcards() {
  <div class="postcards">
    for morning, start in game.starts key morning {
      <div>
        <Landscape
          scene={walk(game.country, start.home, [])[0]}
          seed={game.scenery_seed(morning)}
          sky="var(--pale-sky)"
        />
      </div>
    }
  </div>
}

view Entries() {
  live columns = [
    data_table.column("morning", "Day", sortable: false),
    data_table.column("woke_in", "Woke in", sortable: false),
    data_table.column("pinned", "Pinned", sortable: false),
    data_table.column("miles", "Miles", sortable: false, numeric: true),
    data_table.column("points", "Points", sortable: false, numeric: true),
  ]
  live table = data_table.table(@entries, entry => "{entry.morning}", @columns)

  <data_table.Table table={@table} label="The mornings" cards={false}/>
}
