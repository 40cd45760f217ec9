svg { display: block; width: 100%; overflow: visible; user-select: none; }

.drift { fill: none; stroke: white; stroke-width: 3; stroke-linecap: round; opacity: 0.35; }
.caption { fill: #56688c; font-size: 12px; font-weight: 700; letter-spacing: 0.18em; text-anchor: middle; }
.stamp { fill: #5b3fa8; font-size: 20px; font-weight: 800; letter-spacing: 0.12em; text-anchor: middle; }

.ox { transition: translate 0.5s ease-in-out, scale 0.4s; }
.ox.resting { scale: 0.56; }
.ox.picked { scale: 1.1; }
.ox.lifted { visibility: hidden; }
.halo { fill: var(--gold); stroke: white; stroke-width: 3; }
.moved .halo { stroke: #5b3fa8; stroke-dasharray: 9 6; }

.calf { scale: 1.15; transition: opacity 0.8s 0.6s, translate 0.8s 0.6s; }
.calf.lost { opacity: 0; }
.calf.lost > g { translate: 0 -70px; transition: translate 0.8s 0.6s; }
.dawn .calf > g { animation: frolic 0.4s ease-out 24 alternate; }
.dawn .trail, .dawn .pack { opacity: 0; transition: opacity 1s 1.2s; }

.trail { fill: var(--breaks); opacity: 0.22; transition: fill 0.4s; }
.attacked { fill: var(--breaks); stroke: white; stroke-width: 2.5; transition: fill 0.4s; }
.trail.held, .attacked.held { fill: var(--holds); }

.join circle { fill: #24386b; stroke: white; stroke-width: 2; }
.join circle.bare { fill: #eef3fb; stroke: #aebfdc; }
.join text { fill: white; font-size: 17px; font-weight: 700; text-anchor: middle; dominant-baseline: central; }
.join text.bare { fill: #56688c; }

/* Each wolf is given --run-x and --run-y, the way from where it waits to its join. */
.wolf { animation: prowl 0.9s ease-out backwards; }
.charged .wolf { animation: break-through 1.5s ease-in-out forwards; }
.charged .wolf.held { animation-name: bounce-off; }

@keyframes prowl {
  from { opacity: 0; translate: calc(var(--run-x) * -0.2) calc(var(--run-y) * -0.2); }
}

@keyframes break-through {
  20% { translate: calc(var(--run-x) * -0.08) calc(var(--run-y) * -0.08); }
  60% { translate: calc(var(--run-x) * 1.7) calc(var(--run-y) * 1.7); }
  to { translate: calc(var(--run-x) * 0.45) calc(var(--run-y) * 0.45); }
}

@keyframes bounce-off {
  20% { translate: calc(var(--run-x) * -0.08) calc(var(--run-y) * -0.08); }
  45% { translate: calc(var(--run-x) * 0.75) calc(var(--run-y) * 0.75); rotate: 0deg; opacity: 1; }
  to { rotate: -385deg; opacity: 0.55; }
}

@keyframes frolic {
  to { translate: 0 -16px; }
}

@media (max-width: 34rem) {
  .join > * { scale: 1.25; }
}
