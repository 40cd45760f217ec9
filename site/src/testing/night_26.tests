// Night 26 of First Frost, which a fresh browser opens.
import ../night { Night }
import ./nights { play_on }

pub fn won_night() -> Night { play_on(Night(:autumn, 26)) }
pub fn lost_night() -> Night { play_on(Night(:autumn, 26), idle: [1, 2, 3]) }
