// The swaps that stand in the wave that's being planned or practised.
import ./focus
import ./game
import ./once_button { OnceButton }
import ./phrases
import ./shown

pub view SwapList() {
  if not shown.wave.swaps.is_empty() {
    <ol class="made" aria-label="Swaps that stand">
      for at, swap in shown.wave.swaps key (at, swap) { <SwapRow at={at}/> }
    </ol>
  }
}

fn take_back(at: Int) {
  game.play(:take_back(at))
  focus.move_to(if shown.wave.swaps.is_empty() { :moves } else { :take_back(0) })
}

view SwapRow(at: Int) {
  oxen = phrases.swap_name(shown.wave, at)
  is_blocked = not shown.wave.can_take_back(at)

  <li>
    <div>
      <span>{oxen}</span>
      if is_blocked {
        <small>"The second swap moved one of them again. Take that back first."</small>
      }
    </div>
    <OnceButton
      id={focus.id(:take_back(at))}
      aria-label="Take back swap {at + 1}, {oxen}"
      disabled={is_blocked}
      on.press={take_back(at)}
    >
      "Take back"
    </OnceButton>
  </li>
}
