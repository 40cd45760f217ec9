// The turn in the player's own night, where a charge counts.
import widgets/dialog
import ./address
import ./ending { Ending }
import ./focus
import ./game
import ./hand
import ./hints { HintButton, HintNotes }
import ./once_button { OnceButton }
import ./phrases
import ./saving
import ./shown
import ./turn { Attack, Lesson, Moves, Turn }

pub view NightTurn() {
  night = saving.tonight

  <Turn headline={phrases.headline(night)} advice={phrases.advice(night, hand.picked)}>
    if night.is_over() {
      // A lost night has its lesson in the advice.
      if night.stage() == :dawn { <Lesson/> }

      // Another tab can put one finished night in the place of another.
      <Ending key={night}/>
    } else {
      <Attack>
        view planning() {
          <HintNotes/>
          <Moves on.stand_firm={ask_to_charge()}><HintButton/></Moves>
        }
        view next() { <NextWave/> }
      </Attack>
    }
  </Turn>
}

action ask_to_charge() {
  skip if running

  breaking = shown.packs.size - shown.held.size
  if breaking > 0 {
    title = "{breaking.with_noun("join", "joins")} will break"
    detail = "Each broken join costs a calf."
    if not await dialog.confirm(
      title,
      detail: detail,
      accept: "Let them come",
      decline: "Keep thinking",
      is_destructive: true,
    ) {
      return
    }
  }

  game.play(:charge)
  focus.move_to(if saving.tonight.is_over() { :another_night } else { :next_wave })
}

// If another tab moves on, or a link is opened, the question would be about a ring that's gone.
task withdraw_question {
  restart on saving.tonight, address.invitation

  ask_to_charge.stop()
}

fn go_on() {
  game.next_wave()
  focus.move_to(focus.top_ox)
}

view NextWave() {
  <OnceButton id={focus.id(:next_wave)} class="primary" on.press={go_on()}>"Next wave"</OnceButton>
}
