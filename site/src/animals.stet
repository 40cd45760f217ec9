// Drawings of the animals. Each faces the player, and is centered on the origin.

// Draws the right half of something, and its reflection.
view Mirrored(children: view()) {
  <g>children()</g>
  <g transform="scale(-1 1)">children()</g>
}

pub view OxFigure(letter: Str, is_asleep: Bool = false) {
  <ellipse cy="42" rx="42" ry="8" fill="#1b2c55" opacity="0.2"/>
  <Mirrored>
    <rect x="11" y="28" width="12" height="14" fill="#e4d8bf"/>
    <rect x="10.5" y="41" width="13" height="5" rx="2" fill="#201510"/>
  </Mirrored>
  <path
    class="coat"
    fill="#432c1e"
    d="M0-42C26-42 39-22 40 2L42 30 36 26 33 38 27 32 21 39 14 34 7 41 0 35-7 41-14 34-21 39-27 32-33 38-36 26-42 30-40 2C-39-22-26-42 0-42Z"
  />
  <path d="M-25-32Q0-53 25-32Q0-38-25-32Z" fill="#8a6849"/>
  <path d="M-16-34H16L16-16Q13 4 0 5Q-13 4-16-16Z" fill="#281810"/>
  <ellipse cy="-4" rx="9.5" ry="7" fill="#b9a58c"/>
  <Mirrored>
    <path
      d="M31 4Q34 13 33 22M24 10Q26 18 24 26"
      fill="none"
      stroke="#664630"
      stroke-width="2"
      stroke-linecap="round"
    />
    <path
      d="M1-39C13-43 21-36 23-25C24-15 31-12 37-26C38-7 19-4 16-21C14-29 8-29 1-28Z"
      fill="#f0e2c0"
    />
    <ellipse cx="3.8" cy="-5" rx="2" ry="1.5" fill="#281810"/>
    if is_asleep {
      <path d="M5-19Q8.5-15.5 12-19" fill="none" stroke="#d9c8ac" stroke-width="1.8"/>
    } else {
      <circle cx="8.5" cy="-19" r="3" fill="#fff8e8"/>
      <circle cx="8.2" cy="-18.6" r="1.8" fill="#140c08"/>
    }
  </Mirrored>
  <text class="letter" y="31">{letter}</text>
}

pub view CalfFigure() {
  <ellipse cy="22" rx="20" ry="4.5" fill="#1b2c55" opacity="0.2"/>
  <Mirrored><rect x="4" y="12" width="7" height="11" rx="2.5" fill="#e4d8bf"/></Mirrored>
  <path
    d="M0-17C15-17 21-5 20 13L15 11 12 18 6 14 0 19-6 14-12 18-15 11-20 13C-21-5-15-17 0-17Z"
    fill="#9a7048"
  />
  <ellipse cy="-7" rx="12" ry="13" fill="#6d4a2e"/>
  <path d="M-8-15Q-7-24-2-21Q1-26 3-21Q9-23 8-15Q0-12-8-15Z" fill="#d9bf98"/>
  <ellipse cy="1" rx="6.5" ry="4.8" fill="#ead9bd"/>
  <Mirrored>
    <ellipse cx="14" cy="-14" rx="5.5" ry="3" fill="#6d4a2e"/>
    <circle cx="5.5" cy="-8" r="2.6" fill="#140c08"/>
    <circle cx="5" cy="-9" r="0.9" fill="white"/>
    <circle cx="2.3" cy="0.5" r="1" fill="#432c1e"/>
  </Mirrored>
}

pub view WolfFigure() {
  <ellipse cy="31" rx="23" ry="5" fill="#0a1230" opacity="0.3"/>
  <path d="M10 30C28 32 33 18 29 6C25 17 19 19 11 19Z" fill="#3c465c"/>
  <path d="M-12-6H12C15 8 21 18 18 31H-18C-21 18-15 8-12-6Z" fill="#4a556e"/>
  <path d="M-10 0H10L6 13 4 11 0 21-4 11-6 13Z" fill="#c9d2e2"/>
  <path d="M-6-24H6L16-36 17-18 22-8 16-7 17-2 0 7-17-2-16-7-22-8-17-18-16-36Z" fill="#5f6c88"/>
  <Mirrored>
    <path d="M9-23L14-30 14.5-20Z" fill="#272e40"/>
    <path d="M-0.5-13L4-9 16-7 5 5-0.5 7Z" fill="#e6ebf4"/>
    <path d="M3.5-13.5L12.5-18Q11.5-11 3.5-13.5Z" fill="#ffc83d"/>
    <circle cx="8" cy="-14.4" r="1.2" fill="#11151f"/>
    <rect x="3" y="27" width="9" height="5" rx="2.5" fill="#c9d2e2"/>
  </Mirrored>
  <path d="M-3.5-3H3.5L0 2Z" fill="#11151f" stroke="#11151f" stroke-linejoin="round"/>
}
