// Which oxen go inside after a charge, and which step out.
import ./herd { Herd, Place, herd_size, resting_size, ring_size }
import ./wall { next_place }
import ./wave { Wave }

// The places on either side of a join that holds. An ox between two such joins is listed once.
pub fn tired(wave: Wave) -> List<Place> {
  claim result.size <= resting_size
  claim every later in 0..result.size {
    every at in 0..later { result[at] != result[later] }
  }

  claim every place in 0..ring_size {
    result.has(place) == wave.held().any(pack => pack.hits(place))
  }

  held = wave.held()
  var places = List<Place>()
  for done, pack in held {
    invariant every place in 0..ring_size {
      places.has(place) == held[..done].any(it => it.hits(place))
    }

    if not places.has(pack.join) { places.push(pack.join) }
    if not places.has(next_place(pack.join)) { places.push(next_place(pack.join)) }
  }

  places
}

// The herd once the oxen that withstood the charge have gone inside.
pub fn rested(wave: Wave) -> Herd {
  // The tired oxen join the back of the line, and those at its front take their places.
  claim every at, place in tired(wave) {
    result.oxen[herd_size - tired(wave).size + at] == wave.herd().oxen[place]
      and result.oxen[place] == wave.herd().oxen[ring_size + at]
  }

  claim every place in 0..ring_size {
    tired(wave).has(place) or result.oxen[place] == wave.herd().oxen[place]
  }

  // Those who stay inside move up the line, and keep their order.
  claim every at in ring_size..herd_size - tired(wave).size {
    result.oxen[at] == wave.herd().oxen[at + tired(wave).size]
  }

  wave.herd().after_rest(tired(wave))
}
