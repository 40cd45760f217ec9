// Waves that are made by hand, at a ring whose first joins are bare.
import ../fairness { Pack, Plan }
import ../herd { Swap }
import ../wall { Join }
import ../wave { Wave }
import ./letters { herd_of }

// Joins 0 to 2 have no words here. The swaps in `stared` make STARED, which gives them 3, 5 and 6.
pub const bare_herd = "GTNREDSHMPLA OEEIAT"
pub const stared: List<Swap> = [Swap { first: 0, second: 6 }, Swap { first: 2, second: 11 }]

pub fn wave_at(joins: [Join], wolves: Int = 1) -> Wave {
  plan = Plan { packs: joins.map(join => Pack { join, wolves }), answer: stared }
  Wave.of(herd_of(bare_herd), plan) else panic("the plan is unfair")
}
