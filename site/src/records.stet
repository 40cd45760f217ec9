import json { Json }
import ./night { Night, Season }

// The highest score of any finished night, by the name of its season.
pub data Records { best: Map<Text, Int> = Map() }
pub Records is Json

pub fn Records.best_in(self, season: Season) -> Int? { @best.get(season.name) }

pub fn Records.add(edit self, finished: Night) {
  claim @best_in(finished.season) == max(finished.score(), old @best_in(finished.season) else 0)
  claim every season: Season {
    season == finished.season or @best_in(season) == old @best_in(season)
  }

  @best[finished.season.name] = max(finished.score(), @best_in(finished.season) else 0)
}
