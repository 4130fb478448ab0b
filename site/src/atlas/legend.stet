// The open plate's customs, which are also the buttons for ticking them.
import ../game
import ../rules/clues { Clue }
import ../scenery/sketch { Sketch }
import ../unbroken { Unbroken }
import ./bookmark
import ./overlay { Overlay }
import ./plates { legend, symbols }

pub view Legend(overlay: Overlay) {
  <div class="legend">
    for tint, history in legend(game.country, bookmark.plate) {
      <button
        class="entry plain tint-{tint}"
        aria-label={history.custom.label()}
        aria-pressed={overlay.highlighted.has(:custom(history.custom))}
        disabled={not overlay.can_be_marked}
        on.click={game.play(:tick(Clue { offset: overlay.page, sight: :custom(history.custom) }))}
      >
        <Sketch sight={:custom(history.custom)}/>
        <span class="caption">
          <svg viewBox="-5 -5 10 10" aria-hidden="true"><path d={symbols[tint]}/></svg>
          <Unbroken text={history.custom.label()}/>
        </span>
      </button>
    }
  </div>
}
