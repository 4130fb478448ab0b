// The view of the road, and the buttons for walking along it.
import icons { Icon }
import ./backdrop { Backdrop }
import ./game
import ./rules/day { Stop, daylight }
import ./rules/grid { Bearing }
import ./scenery/landscape { Landscape }
import ./scenery/sky { Sky, light_after }
import ./scenery/staging { height, width }
import ./scenery/traveler { Traveler }
import ./wording { narration, sight_label, time_after }

pub view Road(stop: Stop) {
  <section id="road" class="road sheet" aria-label="The road">
    <div class="frame">
      <Picture stop={stop}/>
      for bearing in Bearing.all {
        <WalkButton bearing={bearing}/>
      }
      <HurrySwitch/>
    </div>
    <footer>
      <p class="narration" role="status">
        <b>{time_after(stop.mile)}</b>
        " "
        if stop.mile == 0 { "She wakes at a crossroads. " }
        {narration(stop.scene)}
      </p>
      <Daylight left={daylight - stop.mile}/>
    </footer>
  </section>
}

view Picture(stop: Stop) {
  live heading = game.day.moves.get(stop.mile - 1) else Bearing.south
  live light = light_after(stop.mile)

  // While she walks, the scene that she set off from goes out as this one comes in.
  live so_far = game.stops.filter(it => it.mile <= stop.mile)
  live drawn = @so_far.last_items(if game.step.running { 2 } else { 1 }).list()

  <div
    class="picture heading-{@heading.name}"
    class.walking={game.step.running}
    style.--window={@light.window}
    role="img"
    aria-label="In view: {stop.scene.sights.map(sight_label).join(", ")}"
  >
    <div class="layer"><Sky miles={stop.mile}/></div>
    for it in @drawn {
      <div class="layer scene" class.here={it.mile == stop.mile} class.behind={it.mile < stop.mile}>
        <Landscape scene={it.scene} seed={game.scenery_seed(game.morning)}/>
      </div>
    }
    <div class="layer"><Traveler facing={@heading} is_walking={game.step.running}/></div>
    <svg class="layer cast" viewBox="0 0 {width} {height}" aria-hidden="true">
      <Backdrop color={@light.cast}/>
    </svg>
    <div class="layer eyelids" key={game.scenery_seed(game.morning)}></div>
  </div>
}

view WalkButton(bearing: Bearing) {
  <button
    class="walk to-{bearing.name}"
    aria-label="Walk {bearing.name}"
    disabled={not game.open_ways.has(bearing)}
    on.click={game.step(bearing)}
  >
    <span style.rotate="{Int(bearing) * 90}deg"><Icon name={icons.arrow_up}/></span>
    {bearing.name}
  </button>
}

view HurrySwitch() {
  <label class="hurry">
    <input
      type="checkbox"
      role="switch"
      checked={game.is_hurrying}
      disabled={game.day.is_over}
      on.change={game.toggle_hurry()}
    />
    "Hurry"
  </label>
}

view Daylight(left: Int) {
  <p class="daylight">
    <span class="hours" aria-hidden="true">
      for hour in 0..daylight { <i class.lit={hour < left}></i> }
    </span>
    if left == 0 { "Too dark to walk on" } else { "{left.with_noun("mile", "miles")} before dark" }
  </p>
}
