// The night that's being played, and what the views read from it.
import ./night { Night }
import ./wall
import ./wave { wall_of }
import ./words

// This night opens with words that overlap and words that wrap, so it shows a newcomer both.
const first_night = 26

pub var tonight = Night(:autumn, first_night)

pub live standing = @tonight.wave.herd()
pub live strengths = wall_of(@standing)
pub live readings = wall.readings(words.listed, @standing.letters())
pub live packs = @tonight.wave.packs
pub live held = @tonight.wave.held()
