// Night 26 of First Frost, which a fresh browser opens.
import ../night { Night }
import ./nights { play_on }

// Wave 1 has one wolf, between the T and the E.
pub const opening_ring = "HEAGEDITEPAS"

// Swapping Pipaluk with Astrid holds that wolf with TEA, though it weakens the wall.
pub const tea_ring = "HEAGEDITEAPS"

// Wave 1's best ring swaps Gudrun with Tuuli, and Ebba with Astrid.
pub const gapes_ring = "HEATEDIGAPES"

// Each wave's best ring, if those before it were played. Together they score 377.
pub const best_rings = [gapes_ring, "HEAPEDITONES", "ITAPEDHTONEM", "GLAPTDHTONER", "SLAPTDOTHANE"]

// In wave 2 of that night, this is just as strong as the best ring.
pub const tied_ring = "HEATEDOPINES"

// These have been sent to friends, so they have to go on opening.
pub const won_link = "autumn-26-dhikzdhdjzagbkzbebkzgijk-ebfc535c"
pub const lost_link = "autumn-26-zz-17b5799f"

pub fn won_night() -> Night { play_on(Night(:autumn, 26)) }
pub fn lost_night() -> Night { play_on(Night(:autumn, 26), idle: [1, 2, 3]) }
