// The Hint button, and what the page says when it's pressed.
import icons { Icon }
import ./focus
import ./game
import ./once_button { OnceButton }
import ./phrases
import ./saving

// Whether the player has asked for a hint that wasn't needed, since the night last changed. This
// is kept outside the views, so that it outlasts a look back.
var was_needless = false

// Each press draws that sentence afresh, so that a screen reader says it again.
var presses = 0

task forget_needless_hint {
  restart on saving.tonight

  @was_needless = false
}

fn ask_for_hint() {
  @presses += 1
  if saving.tonight.is_hint_needless() { @was_needless = true } else { game.play(:hint) }
  if not saving.tonight.can_hint() { focus.move_to(:moves) }
}

pub view HintButton() {
  <OnceButton disabled={not saving.tonight.can_hint()} on.press={ask_for_hint()}>
    <Icon name={icons.lightbulb}/>{phrases.hint_label(saving.tonight)}
  </OnceButton>
}

pub view HintNotes() {
  if saving.tonight.help == :words {
    <p class="hint">
      "From the ring as this wave found it, try for {phrases.answer_words(saving.tonight.wave)}."
    </p>
  }
  <div class="no-hint" role="status">
    if @was_needless {
      <p key={@presses}>"No safe ring is stronger than this one, so no hint was used."</p>
    }
  </div>
}
