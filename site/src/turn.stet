// The parts of a turn, which is played the same way in the night and in practice.
import icons { Icon }
import ./fairness { max_swaps }
import ./focus
import ./game
import ./once_button { OnceButton }
import ./pack_list { PackList }
import ./phrases
import ./shown
import ./swap_list { SwapList }

// The card beside the ring, which says what to do next.
pub view Turn(headline: Str, advice: Str, children: view()) {
  <section class="turn card stack">
    <div role="status">
      <h2>{headline}</h2>
      <p>{advice}</p>
    </div>
    children()
  </section>
}

// The packs, and then `planning` until they charge, or their lesson and `next` once they have.
pub view Attack(planning: view(), next: view()) {
  <PackList tense={if shown.has_charged { :did } else { :will }}/>
  if shown.has_charged {
    <Lesson/>
    next()
  } else {
    planning()
  }
}

pub view Lesson() {
  <p class="lesson">{phrases.lesson(shown.wave)}</p>
}

// The list comes after the buttons, so that it never pushes Stand firm down. If a swap's button
// goes while it has the focus, as it does with the keys for Undo, this group gets it. So it does
// when Undo or Hint is pressed for the last time, since a disabled button can't keep the focus.
pub view Moves(on.stand_firm, children: view()) {
  <div id={focus.id(:moves)} class="moves stack" role="group" aria-label="Your moves" tabindex="-1">
    <div class="row">
      <Undo/>
      children()
      <OnceButton class="primary" on.press={on.stand_firm()}>"Stand firm"</OnceButton>
    </div>
    <SwapList/>
  </div>
}

fn undo() {
  game.play(:undo)
  if shown.wave.swaps.is_empty() { focus.move_to(:moves) }
}

view Undo() {
  <button disabled={shown.wave.swaps_left() == max_swaps} on.click={undo()}>
    <Icon name={icons.undo_2}/>"Undo"
  </button>
}
