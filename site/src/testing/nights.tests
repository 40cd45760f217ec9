// Nights that are played by the rules alone, with no page.
import ../herd { Swap }
import ../night { Night }

pub fn after_charge(take night: Night, swaps: [Swap]) -> Night {
  for it in swaps { night.play(:swap(it)) }
  night.play(:charge)
  night
}

// Plays the wave's answer, and lets the wolves charge.
pub fn hold(edit night: Night) { night = after_charge(night, night.wave.answer) }

// Holds each wave, apart from the waves with these numbers, in which nothing is swapped.
pub fn play_on(take night: Night, idle: [Int] = [], waves: Int = 12) -> Night {
  for _ in 0..waves {
    night.next_wave()
    if idle.has(night.wave_number()) { night.play(:charge) } else { hold(edit night) }
  }

  night
}
