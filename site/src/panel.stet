// The cards beside the ring, which say how the night stands and what to do next.
import icons { Icon }
import widgets/dialog
import ./address
import ./ending { Ending }
import ./fairness { Pack, max_swaps }
import ./focus
import ./game
import ./hand
import ./journal { Practice }
import ./once_button { OnceButton }
import ./phrases { Tense }
import ./saving
import ./screen
import ./shown
import ./swap_list { SwapList }
import ./wall { words_across }

pub view Tally() {
  <dl class="tally card">
    <div>
      <dt>"Wave"</dt><dd>"{saving.tonight.wave_number()} of {saving.tonight.season.waves}"</dd>
    </div>
    <div><dt>"Calves"</dt><dd>"{saving.tonight.calves()}"</dd></div>
    <div><dt>"Wall"</dt><dd>"{shown.strengths.sum()}"</dd></div>
    <div><dt>"Score"</dt><dd>"{saving.tonight.score()}"</dd></div>
  </dl>
}

pub view Turn() {
  <section class="turn card stack">
    <div role="status">
      <h2>{phrases.headline(saving.tonight)}</h2>
      <p>{phrases.advice(saving.tonight, hand.picked)}</p>
    </div>
    if saving.tonight.is_over() {
      // A lost night has its lesson in the advice.
      if saving.tonight.stage() == :dawn { <Lesson/> }

      // Another tab can put one finished night in the place of another.
      <Ending key={saving.tonight}/>
    } else {
      <Packs tense={if shown.has_charged { :did } else { :will }}/>
      if saving.tonight.has_charged { <Aftermath/> } else { <Planning/> }
    }
  </section>
}

pub view Packs(tense: Tense) {
  <ul class="packs">
    for pack in shown.packs { <PackRow pack={pack} tense={tense}/> }
  </ul>
}

view PackRow(pack: Pack, tense: Tense) {
  across = words_across(shown.readings, pack.join)
  is_held = shown.held.has(pack)

  <li class.held={is_held}>
    <b>{phrases.join_name(shown.standing, pack.join)}</b>
    <div>
      <span>
        "{pack.wolves.with_noun("wolf", "wolves")} against {across.size.with_noun("word", "words")}"
      </span>
      <small>
        if across.is_empty() { "Nothing spans this join" } else { {across.join(", ")} }
      </small>
    </div>
    <em>{phrases.verdict(is_held, tense)}</em>
  </li>
}

action charge() {
  skip if running

  breaking = shown.packs.size - shown.held.size
  if breaking > 0 {
    title = "{breaking.with_noun("join", "joins")} will break"
    detail = "Each broken join costs a calf."
    if not await dialog.confirm(
      title,
      detail: detail,
      accept: "Let them come",
      decline: "Keep thinking",
      is_destructive: true,
    ) {
      return
    }
  }

  game.play(:charge)
  focus.move_to(if saving.tonight.is_over() { :another_night } else { :next_wave })
}

// If another tab moves on, or a link is opened, the question would be about a ring that's gone.
task withdraw_question {
  restart on saving.tonight, address.invitation

  charge.stop()
}

fn ask_for_hint() {
  game.ask_for_hint()
  if not saving.tonight.can_hint() { focus.move_to(:moves) }
}

view Planning() {
  if saving.tonight.help == :words {
    <p class="hint">
      "From the ring as this wave found it, try for {phrases.answer_words(saving.tonight.wave)}."
    </p>
  }
  <div class="no-hint" role="status">
    // The key draws it afresh at each press, so that a screen reader says it again.
    if game.needless_hints > 0 {
      <p key={game.needless_hints}>
        "No safe ring is stronger than this one, so no hint was used."
      </p>
    }
  </div>
  <Moves>
    <OnceButton disabled={not saving.tonight.can_hint()} on.press={ask_for_hint()}>
      <Icon name={icons.lightbulb}/>{phrases.hint_label(saving.tonight)}
    </OnceButton>
    <OnceButton class="primary" on.press={charge()}>"Stand firm"</OnceButton>
  </Moves>
}

// The list comes after the buttons, so that it never pushes Stand firm down. If a swap's button
// goes while it has the focus, as it does with the keys for Undo, this group gets it. So it does
// when Undo or Hint is pressed for the last time, since a disabled button can't keep the focus.
view Moves(children: view()) {
  <div id={focus.id(:moves)} class="stack" role="group" aria-label="Your moves" tabindex="-1">
    <div class="row"><Undo/>children()</div>
    <SwapList/>
  </div>
}

fn undo() {
  game.play(:undo)
  if shown.wave.swaps.is_empty() { focus.move_to(:moves) }
}

view Undo() {
  <button disabled={shown.wave.swaps_left() == max_swaps} on.click={undo()}>
    <Icon name={icons.undo_2}/>"Undo"
  </button>
}

fn go_on() {
  game.next_wave()
  focus.move_to(focus.top_ox)
}

view Lesson() {
  <p class="lesson">{phrases.lesson(shown.wave)}</p>
}

view Aftermath() {
  <Lesson/>
  <OnceButton id={focus.id(:next_wave)} class="primary" on.press={go_on()}>"Next wave"</OnceButton>
}

// Nothing is at stake in practice, so Stand firm asks no question.
fn charge_in_practice() {
  game.play(:charge)
  focus.move_to(:try_again)
}

pub view PracticeTurn(practice: Practice) {
  <section class="turn card stack">
    <div role="status">
      <h2>{phrases.wave_headline(practice.wave, practice.has_charged)}</h2>
      <p>{phrases.practice_advice(practice, hand.picked)}</p>
    </div>
    <Packs tense={if practice.has_charged { :did } else { :will }}/>
    if practice.has_charged {
      <Lesson/>
      <TryAgain/>
    } else {
      <Moves>
        <OnceButton class="primary" on.press={charge_in_practice()}>"Stand firm"</OnceButton>
      </Moves>
    }
    <OnceButton on.press={stop_practising()}>"Stop practising"</OnceButton>
  </section>
}

fn stop_practising() {
  screen.look_from(:played)
  focus.move_to(:banner)
}

fn try_again() {
  screen.start_practice()
  focus.move_to(focus.top_ox)
}

pub view TryAgain() {
  <OnceButton id={focus.id(:try_again)} class="primary" on.press={try_again()}>
    "Try again"
  </OnceButton>
}
