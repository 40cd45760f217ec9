// The cards that take the place of the night's own while a wave is looked back at.
import widgets/tabs
import ./focus
import ./journal { Look, Viewpoint }
import ./pack_list { PackList }
import ./phrases
import ./practice { TryAgain }
import ./screen
import ./shown
import ./turn { Lesson }

pub fn leave() {
  screen.back_to_night()
  focus.move_to(:journal)
}

// The button lies where the tally does, so a double click can't go on to make a move in the night.
pub view Banner(look: Look) {
  doing = if screen.is_looking { "Looking back at" } else { "Practice on" }
  whose = if screen.is_friends { "a friend's " } else { "" }

  <section class="banner card">
    <h2 id={focus.id(:banner)} tabindex="-1">"{doing} {whose}wave {look.number}"</h2>
    <button class="small" on.click={leave()}>"Back to the night"</button>
  </section>
}

pub view LookingBack(look: Look) {
  <section class="turn views card stack">
    <tabs.Tabs
      id="viewpoints"
      aria-label="Views of this wave"
      items={Viewpoint.all}
      selected={look.viewpoint}
      on.select={screen.look_from(value)}
    >
      view label(viewpoint) { {viewpoint.title} }
    </tabs.Tabs>
    <tabs.Panel id="viewpoints" class="stack">
      <p class="swaps">
        "A wall of {shown.strengths.sum()}."
        if look.viewpoint != :opened { " {phrases.swaps_made(shown.wave)}" }
      </p>
      <PackList tense={if look.viewpoint == :played { :did } else { :would }}/>
      if look.viewpoint == :played { <Lesson/> }
    </tabs.Panel>
    <TryAgain/>
    if screen.is_friends {
      <button on.click={screen.stop_looking()}>"Back to the card"</button>
    }
  </section>
}
