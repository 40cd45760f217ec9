// The strongest safe ring of a wave, and how the player's compares with it.
import ./fairness { is_best, is_fair, max_swaps, would_hold }
import ./herd { Swap, after_swaps }
import ./measure { wall_of }
import ./search
import ./wave { Wave, every_wave_is_fair, is_same_attack }

// The swaps that make the strongest safe ring. This searches afresh, since `answer` may be stale.
fn best_swaps(wave: Wave) -> List<Swap> {
  claim is_fair(wave.opening, wave.packs, result) and is_best(wave.opening, wave.packs, result)

  proof every_wave_is_fair(wave)
  holding = search.defenses(wave.opening, max_swaps)
    .filter(it => wave.packs.all(pack => pack.is_held_by(it.strengths[pack.join])))
  search.strongest(holding).swaps
}

// How the player's ring compares with the best that they could have made.
pub type Ranking = breaks | weaker_than(best: List<Swap>) | unbeaten

pub fn rank(wave: Wave) -> Ranking {
  claim (result == :breaks) == not would_hold(wave.herd(), wave.packs)
  claim if result != :breaks {
    (result == :unbeaten) == is_best(wave.opening, wave.packs, wave.swaps)
  }

  claim if result is :weaker_than(best) {
    is_fair(wave.opening, wave.packs, best)
      and is_best(wave.opening, wave.packs, best)
      and wall_of(after_swaps(wave.opening, best)).sum() > wall_of(wave.herd()).sum()
  }

  if not wave.holds() { return :breaks }
  best = best_swaps(wave)
  if wall_of(wave.herd()).sum() >= wall_of(after_swaps(wave.opening, best)).sum() {
    return :unbeaten
  }

  :weaker_than(best)
}

// The same wave with a strongest safe ring. That's the player's own, if it's unbeaten.
pub fn at_best(wave: Wave) -> Wave {
  claim is_same_attack(result, wave)
  claim would_hold(result.herd(), wave.packs) and is_best(wave.opening, wave.packs, result.swaps)
  claim if would_hold(wave.herd(), wave.packs) and is_best(wave.opening, wave.packs, wave.swaps) {
    result == wave
  }

  match rank(wave) {
    :breaks => wave.with_swaps(best_swaps(wave))
    :weaker_than(best) => wave.with_swaps(best)
    :unbeaten => wave
  }
}
