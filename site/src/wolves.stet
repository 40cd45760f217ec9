// How the wolves choose their joins, and how many of them come.
import random { Rng }
import ./fairness { Pack, Plan, is_best, is_fair, max_pack_size, max_packs, max_swaps, would_hold }
import ./herd { Herd, Swap, after_swaps, ring_size }
import ./measure { strength, wall_of }
import ./search { Defense }
import ./wall { Join }
import ./wave { Wave }

// The most packs and wolves that a wave may have. Wolves stop coming sooner if one more would leave
// the player fewer than `answers` rings that hold.
pub data Threat { packs: Int, wolves: Int, answers: Int }
  where 1 <= packs <= max_packs and answers >= 1

pub table threat_of(wave_number: Int) -> Threat {
  1    => Threat { packs: 1, wolves: 1, answers: 30 }
  2    => Threat { packs: 1, wolves: 2, answers: 20 }
  3    => Threat { packs: 2, wolves: 2, answers: 20 }
  4    => Threat { packs: 2, wolves: 3, answers: 12 }
  5    => Threat { packs: 2, wolves: 4, answers: 8 }
  6    => Threat { packs: 3, wolves: 3, answers: 8 }
  7    => Threat { packs: 3, wolves: 4, answers: 6 }
  8    => Threat { packs: 3, wolves: 5, answers: 4 }
  9    => Threat { packs: 2, wolves: 6, answers: 3 }
  10   => Threat { packs: 3, wolves: 6, answers: 2 }
  11   => Threat { packs: 3, wolves: 7, answers: 2 }
  else => Threat { packs: 3, wolves: 9, answers: 1 }
}

// The packs that have come so far, and the defenses that still hold them all.
type Gathering { opening: ProofOnly<Herd>, packs: List<Pack> = [], defenses: List<Defense> }
  claim every pack in @packs { 1 <= pack.wolves <= max_pack_size }
  claim @packs.all_distinct(pack => pack.join)
  claim every join in 0..ring_size {
    has_pack(@packs, join)
      or every pack in @packs { strength(@opening, pack.join) <= strength(@opening, join) }
  }
  // `defenses` has every ring within reach that holds these packs, and no other.
  claim @defenses.size > 0
  claim every it in @defenses {
    it.swaps.size <= max_swaps
      and it.strengths == wall_of(after_swaps(@opening, it.swaps))
      and would_hold(after_swaps(@opening, it.swaps), @packs)
  }
  claim every swaps: List<Swap> {
    if swaps.size <= max_swaps and would_hold(after_swaps(@opening, swaps), @packs) {
      any it in @defenses { it.strengths == wall_of(after_swaps(@opening, swaps)) }
    }
  }

spec fn has_pack(packs: [Pack], join: Int) -> Bool {
  any pack in packs { pack.join == join }
}

// No join that's still without a pack is weaker than this one.
spec fn Gathering.may_attack(self, join: Join) -> Bool {
  every other in 0..ring_size {
    has_pack(@packs, other) or strength(@opening, join) <= strength(@opening, other)
  }
}

fn Gathering.wolves_at(self, join: Join) -> Int {
  claim (result > 0) == has_pack(@packs, join) and 0 <= result <= max_pack_size
  claim every pack in @packs { pack.join != join or pack.wolves == result }

  @packs.first_where(pack => pack.join == join)?.wolves else 0
}

// Returns false, and adds no wolf, if that would leave too few answers.
fn Gathering.add_wolf(edit self, join: Join, answers: Int) -> Bool {
  proved require answers >= 1 and @may_attack(join)
  claim identical(@opening, old @opening)
  claim result or identical(self, old self)
  claim every other in 0..ring_size {
    has_pack(@packs, other) == (has_pack(old @packs, other) or (result and other == join))
  }

  claim @packs.size == old @packs.size + Int(result and not has_pack(old @packs, join))
  claim if answers == 1 and old @packs.is_empty() and not result {
    every it in @defenses { it.strengths[join] < 1 }
  }

  pack = Pack { join, wolves: @wolves_at(join) + 1 }
  holding = @defenses.filter(defense => pack.is_held_by(defense.strengths[join]))
  if pack.wolves > max_pack_size or holding.size < answers { return false }
  @defenses = holding
  @packs.retain(other => other.join != join)
  @packs.push(pack)
  true
}

// Starts a pack at one of the weakest joins that has none. `order` breaks ties.
fn Gathering.add_pack(edit self, order: [Join], strengths: [Int], answers: Int) {
  proved require answers >= 1 and strengths == wall_of(@opening)
  proved require every join in 0..ring_size { order.has(join) }
  claim identical(@opening, old @opening) and @packs.size <= old @packs.size + 1
  claim if answers == 1 and @packs.is_empty() { is_hopeless(@opening) }

  free = order.filter(join => @wolves_at(join) == 0)
  weakest = free.map(join => strengths[join]).min()
  for done, join in free {
    invariant identical(self, old self)
    invariant if answers == 1 and @packs.is_empty() {
      every tried in free[..done] {
        strengths[tried] != weakest or every it in @defenses { it.strengths[tried] < 1 }
      }
    }

    if strengths[join] == weakest and @add_wolf(join, answers) { return }
  }

  // Every weakest join has been tried, and no defense has a word across any of them.
  prove if answers == 1 and @packs.is_empty() { is_hopeless(@opening) } by {
    prove every join in 0..ring_size { free.has(join) }
    prove every join in 0..ring_size {
      if every other in 0..ring_size { strength(@opening, join) <= strength(@opening, other) } {
        strengths[join] == weakest
      }
    }

    prove every join in 0..ring_size {
      strengths[join] != weakest or every it in @defenses { it.strengths[join] < 1 }
    }
  }
}

fn Gathering.grow_packs(edit self, threat: Threat) {
  claim identical(@opening, old @opening) and @packs.size == old @packs.size

  joins = @packs.map(pack => pack.join)
  for _ in 1..max_pack_size {
    invariant @packs.size == old @packs.size and every it in joins { has_pack(@packs, it) }

    for join in joins {
      if @packs.sum(pack => pack.wolves) >= threat.wolves { return }
      _ = @add_wolf(join, threat.answers)
    }
  }
}

// The answer is the strongest wall that holds, since a hint plays it.
fn Gathering.plan(self) -> Plan {
  claim is_best(@opening, result.packs, result.answer) and result.packs.size == @packs.size
  claim if 1 <= @packs.size <= max_packs { is_fair(@opening, result.packs, result.answer) }

  Plan { packs: @packs.sorted_by(pack => pack.join), answer: search.strongest(@defenses).swaps }
}

// No two swaps can lay a word across any of the weakest joins. A test shows that no ring is so bad.
spec fn is_hopeless(opening: Herd) -> Bool {
  every join in 0..ring_size {
    if every other in 0..ring_size { strength(opening, join) <= strength(opening, other) } {
      every swaps: List<Swap> {
        swaps.size > 2 or strength(after_swaps(opening, swaps), join) == 0
      }
    }
  }
}

fn propose(opening: Herd, threat: Threat, edit rng: Rng) -> Plan {
  claim is_best(opening, result.packs, result.answer)
  claim is_fair(opening, result.packs, result.answer) or is_hopeless(opening)

  var order: List<Join> = List.filled_by(ring_size, join => join)
  rng.shuffle(edit order)
  strengths = wall_of(opening)

  defenses = search.defenses(opening, max_swaps)
  var gathering = Gathering { opening: proof_only(opening), defenses }
  for done in 0..threat.packs {
    invariant identical(gathering.opening, opening) and gathering.packs.size <= done

    gathering.add_pack(order, strengths, threat.answers)
  }

  // One wolf comes even to a ring whose letters spell very little.
  if gathering.packs.is_empty() { gathering.add_pack(order, strengths, 1) }
  gathering.grow_packs(threat)
  gathering.plan()
}

pub fn gather(opening: Herd, threat: Threat, edit rng: Rng) -> Wave {
  claim identical(result.opening, opening) and result.swaps.is_empty()
  claim result.has_best_answer()

  Wave.of(opening, propose(opening, threat, edit rng)) else panic("the wolves' plan breaks a rule")
}
