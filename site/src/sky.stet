// The backdrop, which brightens as the night goes on.

// `dawn` runs from 0 at nightfall to 1 at sunrise.
pub view Sky(dawn: F64) {
  <svg viewBox="0 0 1600 900" preserveAspectRatio="xMidYMid slice" aria-hidden="true">
    <defs>
      <linearGradient id="aurora" x2="0" y2="1">
        <stop offset="0" stop-color="#9a6bff" stop-opacity="0"/>
        <stop offset="0.55" stop-color="#3fc7d6" stop-opacity="0.3"/>
        <stop offset="1" stop-color="#58ffb0" stop-opacity="0.7"/>
      </linearGradient>
      <linearGradient id="sunrise" x2="0" y2="1">
        <stop offset="0" stop-color="#2d3f80"/>
        <stop offset="0.45" stop-color="#c9708c"/>
        <stop offset="0.75" stop-color="#ffcf8a"/>
      </linearGradient>
      <filter id="haze"><feGaussianBlur stdDeviation="16"/></filter>
    </defs>
    for star in 1..=90 {
      <circle
        cx={star * star * 131 % 1601}
        cy={star * star * star * 17 % 641}
        r={0.6 + F64(star % 4) * 0.35}
        fill="#dfe8ff"
      />
    }
    <g fill="url(#aurora)" filter="url(#haze)">
      <path d="M-60 60C200-60 420 60 760-40L800 110C480 250 260 120-60 400Z"/>
      <path d="M640-40C900 40 1200-80 1660-20V250C1340 90 1060 380 700 170Z" opacity="0.6"/>
    </g>
    <rect class="sunrise" width="1600" height="900" fill="url(#sunrise)" style.opacity="{dawn}"/>
    <path
      fill="#2a3c6e"
      opacity="0.85"
      d="M0 620L110 530 170 580 260 490 420 640 700 560 960 650 1080 540 1160 600 1300 500 1440 610 1520 560 1600 620V900H0Z"
    />
    <path d="M0 720Q260 640 620 720T1600 690V900H0Z" fill="#3b5188"/>
    <path d="M0 830Q420 740 860 820T1600 790V900H0Z" fill="#4d669f"/>
  </svg>
}
