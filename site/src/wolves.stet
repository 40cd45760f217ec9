// How the wolves choose their joins, and how many of them come.
import random { Rng }
import ./herd { Herd, ring_size }
import ./search { Defense }
import ./wall { Join }
import ./wave { Pack, Plan, Wave, max_pack_size, max_swaps, wall_of }

// The most packs and wolves that a wave may have. Wolves stop coming sooner if one more would leave
// the player fewer than `answers` rings that hold.
pub data Threat { packs: Int, wolves: Int, answers: Int }

pub table threat_of(wave_number: Int) -> Threat {
  1    => Threat { packs: 1, wolves: 1, answers: 30 }
  2    => Threat { packs: 1, wolves: 2, answers: 20 }
  3    => Threat { packs: 2, wolves: 2, answers: 20 }
  4    => Threat { packs: 2, wolves: 3, answers: 12 }
  5    => Threat { packs: 2, wolves: 4, answers: 8 }
  6    => Threat { packs: 3, wolves: 3, answers: 8 }
  7    => Threat { packs: 3, wolves: 4, answers: 6 }
  8    => Threat { packs: 3, wolves: 5, answers: 4 }
  9    => Threat { packs: 2, wolves: 6, answers: 3 }
  10   => Threat { packs: 3, wolves: 6, answers: 2 }
  11   => Threat { packs: 3, wolves: 7, answers: 2 }
  else => Threat { packs: 3, wolves: 9, answers: 1 }
}

// The packs that have come so far, and the defenses that still hold them all.
type Gathering { packs: List<Pack> = [], defenses: List<Defense> }

fn Gathering.wolves_at(self, join: Join) -> Int {
  @packs.first_where(pack => pack.join == join)?.wolves else 0
}

// Returns false, and adds no wolf, if that would leave too few answers.
fn Gathering.add_wolf(edit self, join: Join, answers: Int) -> Bool {
  pack = Pack { join, wolves: @wolves_at(join) + 1 }
  holding = @defenses.filter(defense => pack.is_held_by(defense.strengths[join]))
  if pack.wolves > max_pack_size or holding.size < answers { return false }
  @defenses = holding
  @packs.retain(other => other.join != join)
  @packs.push(pack)
  true
}

// Starts a pack at one of the weakest joins that has none. `order` breaks ties.
fn Gathering.add_pack(edit self, order: [Join], strengths: [Int], answers: Int) {
  free = order.filter(join => @wolves_at(join) == 0)
  weakest = free.map(join => strengths[join]).min()
  for join in free {
    if strengths[join] == weakest and @add_wolf(join, answers) { return }
  }
}

fn Gathering.grow_packs(edit self, threat: Threat) {
  joins = @packs.map(pack => pack.join)
  for _ in 1..max_pack_size {
    for join in joins {
      if @packs.sum(pack => pack.wolves) >= threat.wolves { return }
      _ = @add_wolf(join, threat.answers)
    }
  }
}

// The answer is the strongest wall that holds, since the page shows it as the one to match.
fn Gathering.plan(self) -> Plan {
  best =
    @defenses.max_by(it => (it.strengths.sum(), -it.swaps.size)) else panic("no defense is left")
  Plan { packs: @packs.sorted_by(pack => pack.join), answer: best.swaps }
}

pub fn gather(opening: Herd, threat: Threat, edit rng: Rng) -> Wave {
  var order: List<Join> = List.filled_by(ring_size, join => join)
  rng.shuffle(edit order)
  strengths = wall_of(opening)

  var gathering = Gathering { defenses: search.defenses(opening, max_swaps) }
  for _ in 0..threat.packs { gathering.add_pack(order, strengths, threat.answers) }

  // One wolf comes even to a ring whose letters spell very little.
  if gathering.packs.is_empty() { gathering.add_pack(order, strengths, 1) }
  gathering.grow_packs(threat)
  Wave.of(opening, gathering.plan()) else panic("the wolves' plan breaks a rule")
}
