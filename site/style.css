@import "stet/look";

@palette { color: #f5c566; gray: cool }

:root {
  --font-heading: "Iowan Old Style", "Palatino Linotype", Palatino, Georgia, serif;
  --radius: 0.7rem;
  --holds: #13795b;
  --breaks: #cf3340;
  --gold: #f5c566;
  --pale: #b9c7e6;
}

.card { padding: 0.85rem 1rem; border: 1px solid #ffffff1f; background: #0b1433e6; }
dialog, .toast { background: #111c42; }
dialog h2 { color: var(--gold); font-family: var(--font-heading); font-size: 1.5rem; }
button:not(.primary, .danger, .plain) { background: #24386b; }
button:not(.primary, .danger, .plain):enabled:hover { background: #314a8a; }
html, main, input:not([type="radio"]) { background: #0b1433; }
li { margin: 0; }

/* Whatever stands for a word is given its --hue, from ribbons.hue_of. */
.word { --word-color: hsl(var(--hue) 55% 38%); }

/* The buttons of a turn, or of a link's card, are tall enough for a thumb. */
:is(.turn, .invitation) button:not([role="tab"]) { min-height: 2.6rem; }
:is(.turn, .invitation) > button { width: 100%; }

@media (prefers-reduced-motion: reduce) {
  * { animation-duration: 0s !important; animation-delay: 0s !important; transition: none !important; }
}
