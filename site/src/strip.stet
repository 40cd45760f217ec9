// The ring laid out in a line. Words along the bottom of the ring run from right to left, and are
// much easier to find here.
import ./fairness { Pack }
import ./game
import ./hand
import ./herd { Place, ring_size }
import ./ribbons { hue_of }
import ./shown
import ./wall { Join, next_place }

fn steps_apart(a: Join, b: Join) -> Int { min((a - b).abs(), ring_size - (a - b).abs()) }

// The ring is cut open as far from the wolves as it can be, so that their joins show whole.
fn first_place(packs: [Pack]) -> Place {
  joins: List<Join> = List.filled_by(ring_size, join => join)
  cut = joins.max_by(join => packs.map(pack => steps_apart(pack.join, join)).min() else 0)
  next_place(cut else panic("the ring has no joins"))
}

pub view Strip() {
  live first = first_place(shown.packs)

  <section class="card stack">
    <h2>"The ring, unrolled"</h2>
    <div class="strip">
      for step in 0..ring_size { <Tile place={(@first + step) % ring_size}/> }
    </div>
    if shown.readings.is_empty() {
      <p>"It spells no words yet."</p>
    } else {
      <ul aria-label="Words in the ring">
        for reading in shown.readings.sorted_by(it => (it.start - @first).floor_mod(ring_size))
            key reading {
          <li class="word" style.--hue="{hue_of(reading.word)}">{reading.word}</li>
        }
      </ul>
    }
  </section>
}

view Tile(place: Place) {
  <button
    class="plain"
    class.moved={shown.is_marked(place)}
    aria-pressed={hand.picked == place}
    disabled={shown.is_locked}
    on.click={game.choose(place)}
  >
    {shown.letter_at(place)}
  </button>
  if shown.packs.first_where(it => it.join == place) is some(pack) {
    <span
      class="threat"
      class.held={shown.held.has(pack)}
      role="img"
      aria-label={pack.wolves.with_noun("wolf", "wolves")}
    >
      "{pack.wolves}"
    </span>
  }
}
