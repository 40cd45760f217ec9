// A wave as a night remembers it. Nothing in a Memory depends on the word list, so a change to the
// list can cost a saved night this wave, but not the night itself.
import json { Json }
import ./fairness { Pack, Plan, max_swaps }
import ./herd { Herd, Swap }
import ./wave { Wave }

pub data Memory { opening: Herd, packs: List<Pack>, answer: List<Swap>, swaps: List<Swap> }
pub Memory is Json

pub fn Memory.of(wave: Wave) -> Memory {
  claim result.wave() == wave

  Memory { opening: wave.opening, packs: wave.packs, answer: wave.answer, swaps: wave.swaps }
}

// Returns none if the wave breaks a rule.
pub fn Memory.wave(self) -> Wave? {
  if @swaps.size > max_swaps { return none }
  dealt = try Wave.of(@opening, Plan { packs: @packs, answer: @answer })
  dealt.with_swaps(@swaps)
}
