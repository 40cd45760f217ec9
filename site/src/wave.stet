// One wave: the wolves gather, the player swaps oxen, and the wolves charge.
import json { Json }
import ./fairness {
  Pack, Plan, are_all_held, are_at_weakest, are_well_formed, is_best, is_fair, max_swaps,
  would_hold,
}
import ./herd {
  Herd, Ox, Place, Swap, after_swaps, is_named, no_ox_stands_twice, rearranged, ring_size, traded,
}
import ./measure { wall_of }

part proofs/wave

// `opening` is the herd as the wolves found it, before the player moved.
pub type Wave {
  pub readonly opening: Herd,
  pub readonly packs: List<Pack>,
  pub readonly answer: List<Swap>,
  pub readonly swaps: List<Swap> = [],
}
  claim are_well_formed(@packs)
  claim are_at_weakest(@packs, @opening)
  claim @swaps.size <= max_swaps
  // The player is never given a wave that can't be held.
  // allow(slow-guard): A wave has at most three packs and two swaps.
  claim @answer.size <= max_swaps and are_all_held(@packs, after_swaps(@opening, @answer))

pub Wave is Json

pub proof fn every_wave_is_fair(wave: Wave) { claim is_fair(wave.opening, wave.packs, wave.answer) }

// This is true of a wave as it's dealt. A saved one may have been dealt with another word list.
pub spec fn Wave.has_best_answer(self) -> Bool { is_best(@opening, @packs, @answer) }

// Returns none if the plan breaks a rule.
pub fn Wave.of(opening: Herd, plan: Plan) -> Wave? {
  claim (result is not none) == is_fair(opening, plan.packs, plan.answer)
  claim if result is some(wave) {
    identical(wave.opening, opening)
      and wave.packs == plan.packs
      and wave.answer == plan.answer
      and wave.swaps.is_empty()
  }

  if not are_well_formed(plan.packs) or not are_at_weakest(plan.packs, opening) { return none }
  if plan.answer.size > max_swaps { return none }
  if not are_all_held(plan.packs, after_swaps(opening, plan.answer)) { return none }
  Wave { opening, packs: plan.packs, answer: plan.answer }
}

// The herd as it stands now.
pub fn Wave.herd(self) -> Herd {
  claim result.oxen == rearranged(@opening.oxen, @swaps)

  after_swaps(@opening, @swaps)
}

pub fn Wave.swaps_left(self) -> Int {
  claim result == 2 - @swaps.size and result >= 0

  max_swaps - @swaps.size
}

// Whether the waves are the same, apart from what the player has done.
pub spec fn is_same_attack(a: Wave, b: Wave) -> Bool {
  identical(a.opening, b.opening) and identical(a.packs, b.packs) and identical(a.answer, b.answer)
}

// The same wave, with these swaps in place of the player's.
pub fn Wave.with_swaps(self, swaps: [Swap]) -> Wave {
  proved require swaps.size <= max_swaps
  claim is_same_attack(result, self) and result.swaps == swaps

  Wave { ..self, swaps }
}

// The same wave before the player moved.
pub fn Wave.as_opened(self) -> Wave {
  claim is_same_attack(result, self) and result.swaps.is_empty()

  @with_swaps([])
}

// The two oxen of the swap at this position, as they stood when it was made.
pub fn Wave.oxen_of(self, at: Int) -> (Ox, Ox) {
  require 0 <= at < @swaps.size
  spec after = after_swaps(@opening, @swaps[..at + 1]).oxen
  claim result == (after[@swaps[at].second], after[@swaps[at].first])

  (oxen, swap) = (after_swaps(@opening, @swaps[..at]).oxen, @swaps[at])
  (oxen[swap.first], oxen[swap.second])
}

spec fn share_an_ox(a: (Ox, Ox), b: (Ox, Ox)) -> Bool {
  a.0 == b.0 or a.0 == b.1 or a.1 == b.0 or a.1 == b.1
}

// Once a later swap has moved one of this swap's oxen, they can't both go back and leave that swap
// standing.
pub fn Wave.can_take_back(self, at: Int) -> Bool {
  claim result
    == (0 <= at < @swaps.size
      and every later in at + 1..@swaps.size { not share_an_ox(@oxen_of(at), @oxen_of(later)) })

  swap = @swaps.get(at) else return false
  proof if @swaps.size == 2 { shared_ox_is_shared_place(self) }
  places = [swap.first, swap.second]
  @swaps[at + 1..].all(later => not places.has(later.first) and not places.has(later.second))
}

// Whether the swap at this position has been taken back, and nothing else has been disturbed.
spec fn is_taken_back(before: Wave, after: Wave, at: Int) -> Bool {
  swap = before.swaps.get(at) else return false
  (first, second) = before.oxen_of(at)
  after.swaps == before.swaps[..at] + before.swaps[at + 1..]
    and after.herd().oxen[swap.first] == first
    and after.herd().oxen[swap.second] == second
    and every place, ox in before.herd().oxen {
      ox == first or ox == second or after.herd().oxen[place] == ox
    }
}

// Everything that the player can do to a wave. `at` counts the swaps that stand, from 0.
pub type Move = swap(Swap) | undo | take_back(at: Int) | hint | charge

// Whether the move has done just what it should to the ring, in the night or in practice.
pub spec fn is_played(before: Wave, after: Wave, move: Move) -> Bool {
  match move {
    :swap(swap) => if before.swaps.size < 2 and swap.first != swap.second {
      after.swaps == before.swaps + [swap] and after.herd().oxen == traded(before.herd().oxen, swap)
    } else {
      after == before
    }
    :undo => after.swaps == before.swaps[..max(0, before.swaps.size - 1)]
    :take_back(at) => if before.can_take_back(at) {
      is_taken_back(before, after, at)
    } else {
      after == before
    }
    :hint | :charge => after == before
  }
}

// A wave doesn't know of hints, or whether it has charged, so it leaves those to its caller.
pub fn Wave.play(edit self, move: Move) {
  claim is_same_attack(self, old self) and is_played(old self, self, move)

  // Undo puts the last swap's oxen back.
  claim if move == :undo and old @swaps.last() is some(last) {
    traded(@herd().oxen, last) == old @herd().oxen
  }

  // Take back never leaves the player with a swap that they didn't make.
  claim if move is :take_back(_) {
    every kept in 0..@swaps.size {
      any made in 0..old @swaps.size { @oxen_of(kept) == old @oxen_of(made) }
    }
  }

  match move {
    :swap(swap) => if @swaps_left() > 0 and swap.first != swap.second { @swaps.push(swap) }
    :undo => _ = @swaps.pop()
    :take_back(at) => if @can_take_back(at) { @swaps.remove(at) }
    :hint | :charge => {}
  }
}

pub fn Wave.play_answer(edit self) {
  claim is_same_attack(self, old self)
  claim @swaps == @answer and @holds()

  @swaps = @answer
}

// The packs that the ring would turn back if they charged now.
pub fn Wave.held(self) -> List<Pack> {
  claim result == @packs.filter(pack => wall_of(@herd())[pack.join] >= pack.wolves)

  strengths = wall_of(@herd())
  @packs.filter(pack => pack.is_held_by(strengths[pack.join]))
}

pub fn Wave.holds(self) -> Bool {
  claim result == would_hold(@herd(), @packs)

  @held().size == @packs.size
}

// Whether the swaps have left some other ox at this place.
pub fn Wave.has_moved(self, place: Place) -> Bool { @herd().oxen[place] != @opening.oxen[place] }
