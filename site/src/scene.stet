// The picture of the herd on the snow, with the wolves around it.
import ./animals { CalfFigure, OxFigure, WolfFigure }
import ./fairness { Pack }
import ./geometry { Point, join_point, ring_radius, scene_size }
import ./hand
import ./herd { Ox, ring_size }
import ./ribbons { Ribbons }
import ./screen { Screen }
import ./shown
import ./wall { Join }

table stamp_for(showing: Screen) -> Str? {
  :looking(_)     => "LOOKING BACK"
  :practice(_, _) => "PRACTICE"
  else            => none
}

pub view Scene() {
  corner = -scene_size / 2.0

  <svg
    viewBox="{corner} {corner} {scene_size} {scene_size}"
    role="img"
    aria-label="The herd in its ring"
    class.charged={shown.has_charged}
    class.dawn={shown.is_dawn}
  >
    <Snow/>
    if stamp_for(screen.current) is some(stamp) { <text class="stamp" y="-118">{stamp}</text> }
    for pack in shown.packs { <Trail pack={pack}/> }
    <Ribbons readings={shown.readings}/>
    <Calves/>

    // The oxen are always drawn in the same order, so that each one glides to its new place.
    for ox in Ox.all key ox { <Adult ox={ox}/> }
    for pack in shown.packs { <Wolves key={shown.wave_number} pack={pack}/> }
    for join in 0..ring_size { <Strength join={join}/> }
    <Carried/>
  </svg>
}

view Snow() {
  <defs>
    <radialGradient id="snow">
      <stop offset="0" stop-color="#fff6e4"/>
      <stop offset="0.4" stop-color="#edf2fa"/>
      <stop offset="0.78" stop-color="#c9d9ef"/>
      <stop offset="1" stop-color="#9db4da"/>
    </radialGradient>
  </defs>
  <circle r="416" fill="url(#snow)"/>
  <circle r={ring_radius} fill="none" stroke="#b4c5e0" stroke-width="70" opacity="0.3"/>
  for drift in 0..14 {
    from = F64(drift) * 0.87
    <path class="drift" d={geometry.arc(from, from + 0.4, 358.0 + F64(drift * 19 % 46))}/>
  }
  <text class="caption" y="114">"RESTING"</text>
  <text class="caption" x="-120" y="-8">"NEXT"</text>
}

view Calves() {
  safe = shown.calves

  for calf in 0..screen.journal_night.season.calves {
    at = geometry.calf_point(calf, safe)
    <g class="calf" class.lost={calf >= safe} style.translate="{at.x}px {at.y}px">
      <g style.animation-delay="{calf * 170}ms"><CalfFigure/></g>
    </g>
  }
}

// `index` is an ox's position in the herd, which goes on past the ring to those who are resting.
fn point_of(index: Int) -> Point {
  if index >= ring_size { return geometry.resting_point(index - ring_size) }
  geometry.place_point(index)
}

view Adult(ox: Ox) {
  index = shown.standing.oxen.find(ox) else panic("an ox is missing")
  is_picked = hand.picked == index
  is_marked = index < ring_size and shown.is_marked(index)
  at = point_of(index)

  <g
    class="ox"
    class.resting={index >= ring_size}
    class.picked={is_picked}
    class.moved={is_marked}
    class.lifted={hand.carried?.from == index}
    data-index={index}
    style.translate="{at.x}px {at.y}px"
  >
    if is_picked or is_marked { <circle class="halo" r="50"/> }
    <OxFigure letter={ox.initial()} is_asleep={index >= ring_size}/>
  </g>
}

// A dragged ox is hidden in the ring and drawn here instead, above everything else.
view Carried() {
  if hand.carried is some(carry) {
    <g class="carried" transform="translate({carry.to.x} {carry.to.y}) scale(1.1)">
      <OxFigure letter={shown.letter_at(carry.from)}/>
    </g>
  }
}

// The wedge of snow that a pack will charge down.
view Trail(pack: Pack) {
  middle = F64(pack.join) + 0.5
  spread = 0.1 + 0.1 * F64(pack.wolves)
  edge = geometry.arc(middle - spread, middle + spread, 416.0)

  <path
    class="trail"
    class.held={shown.held.has(pack)}
    d="{edge} L{join_point(pack.join, ring_radius).pair()}Z"
  />
}

view Wolves(pack: Pack) {
  target = join_point(pack.join, ring_radius)

  for wolf in 0..pack.wolves {
    at = geometry.wolf_point(pack.join, wolf, pack.wolves)
    <g class="pack" transform="translate({at.x} {at.y})">
      <g
        class="wolf"
        class.held={shown.held.has(pack)}
        data-join={pack.join}
        style.--run-x="{target.x - at.x}px"
        style.--run-y="{target.y - at.y}px"
        style.animation-delay="{wolf * 70}ms"
      >
        <WolfFigure/>
      </g>
    </g>
  }
}

// A join's strength. If it's under attack, this also shows the strength that it needs.
view Strength(join: Join) {
  at = join_point(join, ring_radius + 6.0)
  strength = shown.strengths[join]

  <g class="join" transform="translate({at.x} {at.y})">
    if shown.packs.first_where(it => it.join == join) is some(pack) {
      <rect
        class="attacked"
        class.held={shown.held.has(pack)}
        x="-24"
        y="-15"
        width="48"
        height="30"
        rx="15"
      />
      <text>"{strength}/{pack.wolves}"</text>
    } else {
      <circle r="13" class.bare={strength == 0}/>
      <text class.bare={strength == 0}>"{strength}"</text>
    }
  </g>
}
