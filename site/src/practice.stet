// The turn in practice, on a copy of a wave that has charged.
import ./focus
import ./game
import ./hand
import ./journal { Practice }
import ./once_button { OnceButton }
import ./phrases
import ./screen
import ./turn { Attack, Moves, Turn }

pub view PracticeTurn(practice: Practice) {
  <Turn
    headline={phrases.wave_headline(practice.wave, practice.has_charged)}
    advice={phrases.practice_advice(practice, hand.picked)}
  >
    <Attack>
      view planning() { <Moves on.stand_firm={charge_in_practice()}/> }
      view next() { <TryAgain/> }
    </Attack>
    <OnceButton on.press={stop_practising()}>"Stop practising"</OnceButton>
  </Turn>
}

// Nothing is at stake in practice, so Stand firm asks no question.
fn charge_in_practice() {
  game.play(:charge)
  focus.move_to(:try_again)
}

fn stop_practising() {
  screen.look_from(:played)
  focus.move_to(:banner)
}

fn try_again() {
  screen.start_practice()
  focus.move_to(focus.top_ox)
}

pub view TryAgain() {
  <OnceButton id={focus.id(:try_again)} class="primary" on.press={try_again()}>
    "Try again"
  </OnceButton>
}
