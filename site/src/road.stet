// The view of the road, and the buttons for walking along it.
import icons { Icon }
import ./backdrop { Backdrop }
import ./game
import ./rules/day { daylight }
import ./rules/grid { Bearing }
import ./scenery/landscape { Landscape }
import ./scenery/sky { Sky, light_after }
import ./scenery/staging { height, width }
import ./scenery/traveler { Traveler }
import ./wording { narration, sight_label, time_after }

// Shows the scene that she came to after this many miles.
pub view Road(mile: Size) {
  <section id="road" class="road sheet" aria-label="The road">
    <div class="frame">
      <Picture mile={mile}/>
      for bearing in Bearing.all {
        <WalkButton bearing={bearing}/>
      }
      <HurrySwitch/>
    </div>
    <footer>
      <p class="narration" role="status">
        <b>{time_after(mile)}</b>
        " "
        if mile == 0 { "She wakes at a crossroads. " }
        {narration(game.scenes[mile])}
      </p>
      <Daylight left={daylight - mile}/>
    </footer>
  </section>
}

view Picture(mile: Size) {
  live heading = game.day.moves.get(mile - 1) else Bearing.south
  live light = light_after(mile)
  live set_off_at = if game.day.hurried_past.has(mile - 1) { mile - 2 } else { mile - 1 }

  <div
    class="picture heading-{@heading.name}"
    class.walking={game.step.running}
    style.--window={@light.window}
    role="img"
    aria-label="In view: {game.scenes[mile].sights.map(sight_label).join(", ")}"
  >
    <div class="layer"><Sky miles={mile}/></div>
    for i, scene in game.scenes key i {
      if i == mile or (i == @set_off_at and game.step.running) {
        <div class="layer scene" class.here={i == mile} class.behind={i < mile}>
          <Landscape scene={scene} seed={game.scenery_seed(game.morning)}></Landscape>
        </div>
      }
    }
    <div class="layer"><Traveler facing={@heading} is_walking={game.step.running}/></div>
    <svg class="layer cast" viewBox="0 0 {width} {height}" aria-hidden="true">
      <Backdrop color={@light.cast}/>
    </svg>
    <div class="layer eyelids" key={game.scenery_seed(game.morning)}></div>
  </div>
}

view WalkButton(bearing: Bearing) {
  <button
    class="walk to-{bearing.name}"
    aria-label="Walk {bearing.name}"
    disabled={not game.open_ways.has(bearing)}
    on.click={game.step(bearing)}
  >
    <span style.rotate="{Int(bearing) * 90}deg"><Icon name={icons.arrow_up}/></span>
    {bearing.name}
  </button>
}

view HurrySwitch() {
  <label class="hurry">
    <input
      type="checkbox"
      role="switch"
      checked={game.is_hurrying}
      disabled={game.day.is_over}
      on.change={game.toggle_hurry()}
    />
    "Hurry"
  </label>
}

view Daylight(left: Int) {
  <p class="daylight">
    <span class="hours" aria-hidden="true">
      for hour in 0..daylight { <i class.lit={hour < left}></i> }
    </span>
    if left == 0 { "Too dark to walk on" } else { "{left.with_noun("mile", "miles")} before dark" }
  </p>
}
