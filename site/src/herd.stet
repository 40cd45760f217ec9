// The oxen, and where each of them stands.
import json { Json }
import random { Rng }

pub const ring_size = 12
pub const resting_size = 6
pub const herd_size = ring_size + resting_size

// Each ox wears the first letter of its name.
pub table Ox | title: Str | letter: u8 {
  anouk      | "Anouk"    | 'A'
  astrid     | "Astrid"   | 'A'
  dagny      | "Dagny"    | 'D'
  ebba       | "Ebba"     | 'E'
  einar      | "Einar"    | 'E'
  elka       | "Elka"     | 'E'
  gudrun     | "Gudrun"   | 'G'
  hilda      | "Hilda"    | 'H'
  ivalu      | "Ivalu"    | 'I'
  leif       | "Leif"     | 'L'
  malik      | "Malik"    | 'M'
  nuka       | "Nuka"     | 'N'
  olaf       | "Olaf"     | 'O'
  pipaluk    | "Pipaluk"  | 'P'
  runa       | "Runa"     | 'R'
  sila       | "Sila"     | 'S'
  tora       | "Tora"     | 'T'
  tuuli      | "Tuuli"    | 'T'
}

pub Ox is Json

pub fn Ox.initial(self) -> Text { "{Char(@letter)}" }

pub fn is_worn_once(letter: u8) -> Bool { Ox.all.count(ox => ox.letter == letter) == 1 }

// A place in the ring, counted clockwise from the top.
pub type Place = Int where 0 <= it < ring_size

pub data Swap { first: Place, second: Place }
pub Swap is Json

// The ring comes first in `oxen`. The rest are inside it, in the order that they'll step out.
pub type Herd { pub readonly oxen: List<Ox> }
  // No ox is ever duplicated or lost.
  claim @oxen.size == herd_size
  claim every ox in Ox.all { @oxen.count(other => other == ox) == 1 }

pub Herd is Json

pub proof fn no_ox_stands_twice(herd: Herd, at: Int, later: Int) {
  require 0 <= at < later < herd_size
  claim herd.oxen[at] != herd.oxen[later]

  ox = herd.oxen[at]
  prove herd.oxen.count(other => other == ox) == 1
}

// Returns none unless the list has every ox exactly once.
pub fn Herd.of(oxen: List<Ox>) -> Herd? {
  claim (result is not none)
    == (oxen.size == herd_size and every ox in Ox.all { oxen.count(other => other == ox) == 1 })
  claim if result is some(herd) { herd.oxen == oxen }

  if oxen.size != herd_size { return none }
  if not Ox.all.all(ox => oxen.count(other => other == ox) == 1) { return none }
  Herd { oxen }
}

pub fn Herd.shuffled(edit rng: Rng) -> Herd {
  var oxen: List<Ox> = Ox.all
  rng.shuffle(edit oxen)
  Herd { oxen }
}

// The letters in the ring, clockwise from the top.
pub fn Herd.letters(self) -> List<u8> {
  claim result.size == ring_size
  claim every place in 0..ring_size { result[place] == @oxen[place].letter }

  @oxen[..ring_size].map(ox => ox.letter)
}

pub fn Herd.resting(self) -> [Ox] { @oxen[ring_size..] }

// The same items, once the two that the swap names have traded places.
pub spec fn traded<T: Exact>(items: [T], swap: Swap) -> [T] {
  if items.size < ring_size { return items }
  items.with_item_at(swap.first, items[swap.second]).with_item_at(swap.second, items[swap.first])
}

// The same after each of these swaps in turn.
pub spec fn rearranged<T: Exact>(items: [T], swaps: [Swap]) -> [T] {
  claim result.size == items.size

  last = swaps.last() else return items
  traded(rearranged(items, swaps[..swaps.size - 1]), last)
}

pub fn Herd.swap(edit self, swap: Swap) {
  claim @oxen[swap.first] == old @oxen[swap.second] and @oxen[swap.second] == old @oxen[swap.first]
  claim every at in 0..herd_size {
    at == swap.first or at == swap.second or @oxen[at] == old @oxen[at]
  }

  @oxen.swap(swap.first, swap.second)
}

pub spec fn is_named(at: Int, swaps: [Swap]) -> Bool {
  swaps.any(swap => swap.first == at or swap.second == at)
}

pub fn after_swaps(opening: Herd, swaps: [Swap]) -> Herd {
  claim result.oxen == rearranged(opening.oxen, swaps)

  // An ox that no swap names stays where it is.
  claim every at in 0..herd_size { is_named(at, swaps) or result.oxen[at] == opening.oxen[at] }

  var moved = copy opening
  for swap in swaps { moved.swap(swap) }
  moved
}

// The ox at this place goes to the back of the line inside, and the one at its front steps out.
pub fn Herd.relieve(edit self, place: Place) {
  claim @oxen[place] == old @oxen[ring_size] and @oxen[herd_size - 1] == old @oxen[place]
  claim every at in 0..ring_size { at == place or @oxen[at] == old @oxen[at] }
  claim every at in ring_size..herd_size - 1 { @oxen[at] == old @oxen[at + 1] }

  @oxen.swap(place, ring_size)
  tired = @oxen.remove(ring_size)
  @oxen.push(tired)
}

// The herd once the oxen at these places have been relieved, in this order.
pub fn Herd.after_rest(self, places: [Place]) -> Herd {
  proved require places.size <= resting_size
  proved require every later in 0..places.size {
    every at in 0..later { places[at] != places[later] }
  }

  claim every at, place in places {
    result.oxen[herd_size - places.size + at] == @oxen[place]
      and result.oxen[place] == @oxen[ring_size + at]
  }

  claim every place in 0..ring_size { places.has(place) or result.oxen[place] == @oxen[place] }
  claim every at in ring_size..herd_size - places.size {
    result.oxen[at] == @oxen[at + places.size]
  }

  var rested = self
  for done, tired in places {
    invariant every at in 0..done { rested.oxen[herd_size - done + at] == @oxen[places[at]] }

    // Each place so far has gone to the next ox in line.
    invariant every at in 0..done { rested.oxen[places[at]] == @oxen[ring_size + at] }
    invariant every at in ring_size..herd_size - done { rested.oxen[at] == @oxen[at + done] }
    invariant every at in 0..ring_size { places[..done].has(at) or rested.oxen[at] == @oxen[at] }

    rested.relieve(tired)
  }

  rested
}
