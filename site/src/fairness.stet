// The wolves' packs, and what makes a wave of them fair.
import json { Json }
import ./herd { Herd, Place, Swap, after_swaps, resting_size, ring_size }
import ./measure { strength, wall_of }
import ./wall { Join }

pub const max_swaps = 2

// A pack tires at most two oxen, so with this many there's always a fresh ox for each tired one.
pub const max_packs = resting_size / 2
pub const max_pack_size = 4

pub data Pack { key join: Join, wolves: Int }
pub Pack is Json

// The packs that a wave should have, and swaps that would hold them all.
pub data Plan { packs: List<Pack> = [], answer: List<Swap> = [] }

pub fn Pack.is_held_by(self, strength: Int) -> Bool { strength >= @wolves }

// A pack attacks the oxen on both sides of its join.
pub fn Pack.hits(self, place: Place) -> Bool { place == @join or place == (@join + 1) % ring_size }

// No join that the wolves leave alone is weaker than one that they chose.
pub fn are_at_weakest(packs: [Pack], herd: Herd) -> Bool {
  strengths = wall_of(herd)
  every join in 0..ring_size {
    packs.any(pack => pack.join == join)
      or packs.all(pack => strengths[pack.join] <= strengths[join])
  }
}

pub fn are_all_held(packs: [Pack], herd: Herd) -> Bool {
  strengths = wall_of(herd)
  packs.all(pack => pack.is_held_by(strengths[pack.join]))
}

pub fn are_well_formed(packs: [Pack]) -> Bool {
  1 <= packs.size <= max_packs
    and packs.all(pack => 1 <= pack.wolves <= max_pack_size)
    and every at in 1..packs.size { packs[at - 1].join < packs[at].join }
}

pub spec fn would_hold(herd: Herd, packs: [Pack]) -> Bool {
  every pack in packs { strength(herd, pack.join) >= pack.wolves }
}

// What a player is owed. This is worded apart from the checks above, so it catches a slip in them.
pub spec fn is_fair(opening: Herd, packs: [Pack], answer: [Swap]) -> Bool {
  1 <= packs.size <= 3
    and (every pack in packs { 1 <= pack.wolves <= 4 })
    and (every later in 0..packs.size {
      every at in 0..later { packs[at].join < packs[later].join }
    })
    and (every join in 0..ring_size {
      (any pack in packs { pack.join == join })
        or every pack in packs { strength(opening, pack.join) <= strength(opening, join) }
    })
    and answer.size <= 2
    and would_hold(after_swaps(opening, answer), packs)
}

// No ring that would hold, of those that two swaps can make, has a stronger wall than the answer's.
pub spec fn is_best(opening: Herd, packs: [Pack], answer: [Swap]) -> Bool {
  every swaps: List<Swap> {
    if swaps.size <= 2 and would_hold(after_swaps(opening, swaps), packs) {
      wall_of(after_swaps(opening, swaps)).sum() <= wall_of(after_swaps(opening, answer)).sum()
    }
  }
}
