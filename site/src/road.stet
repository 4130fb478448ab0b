// The view of the road.
import ./game
import ./scenery/landscape { Landscape }

pub view Road() {
  <section class="road sheet" aria-label="The road">
    <div class="picture">
      <div class="scene here"><Landscape scene={game.here} seed={game.country.number}/></div>
    </div>
  </section>
}
