// The swaps that stand in the wave that's being planned or practised.
import ./game
import ./phrases
import ./shown

pub view SwapList() {
  if not shown.wave.swaps.is_empty() {
    <ol class="made" aria-label="Swaps that stand">
      for at, swap in shown.wave.swaps key (at, swap) { <SwapRow at={at}/> }
    </ol>
  }
}

fn take_back(at: Int) {
  game.play(:take_back(at))
  Window.focus(if shown.wave.swaps.is_empty() { "moves" } else { "take-back-0" })
}

// The next row moves up under the pointer, so the second half of a double click is ignored.
view SwapRow(at: Int) {
  oxen = phrases.swap_name(shown.wave, at)
  is_blocked = not shown.wave.can_take_back(at)

  <li>
    <div>
      <span>{oxen}</span>
      if is_blocked {
        <small>"The second swap moved one of them again. Take that back first."</small>
      }
    </div>
    <button
      id="take-back-{at}"
      aria-label="Take back swap {at + 1}, {oxen}"
      disabled={is_blocked}
      on.click={if event.click_count < 2 { take_back(at) }}
    >
      "Take back"
    </button>
  </li>
}
