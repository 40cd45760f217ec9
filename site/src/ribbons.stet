// The words in the ring, each drawn as a ribbon across the joins that it strengthens.
import ./geometry { Ribbon, arc, around }
import ./herd { ring_size }
import ./wall { Reading }

const inner_radius = 272.0
const room = 78.0
const widest_lane = 24.0

// Red and green are left out, since they mean that a join will break or hold.
table hue_for_length(length: Int) -> Int {
  3    => 205
  4    => 262
  5    => 305
  6    => 24
  else => 232
}

// A word keeps its color wherever it's shown. Its first letter sets it a little apart from others.
pub fn hue_of(word: Str) -> Int { hue_for_length(word.size) + Int(word[0]) % 3 * 9 }

pub view Ribbons(readings: [Reading]) {
  live laid = geometry.ribbons(readings)
  live lanes = (@laid.map(ribbon => ribbon.lane).max() else 0) + 1

  for ribbon in @laid {
    <Band ribbon={ribbon} width={min(widest_lane, room / F64(@lanes))}/>
  }
}

view Band(ribbon: Ribbon, width: F64) {
  (word, start) = (ribbon.reading.word, ribbon.reading.start)
  radius = inner_radius + (F64(ribbon.lane) + 0.5) * width
  (from, to) = (F64(start) + 0.03, F64(start + word.size - 1) - 0.1)
  half = width / 2.0 - 1.0
  tip = [
    around(to - 0.005, radius - half),
    around(to + 0.08, radius),
    around(to - 0.005, radius + half),
  ]

  // In the lower half the label runs the other way, or it would be upside down.
  is_low = around((from + to) / 2.0, radius).y > 1.0
  path = if is_low { arc(to, from, radius) } else { arc(from, to, radius) }
  id = start * ring_size + word.size

  <g class="ribbon word" style.--hue="{hue_of(word)}">
    <path id="ribbon-{id}" d={path} fill="none" stroke="currentColor" stroke-width={half * 2.0}/>
    <polygon points={tip.map(corner => corner.pair()).join(" ")} fill="currentColor"/>
    <text font-size={width * 0.74} dy="0.36em">
      <textPath href="#ribbon-{id}" startOffset="50%">{word}</textPath>
    </text>
  </g>
}
