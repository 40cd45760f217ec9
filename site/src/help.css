.stack { --gap: 0.7rem; }
h2 { outline: none; }
b { color: var(--gold); }
svg { width: 100%; border-radius: var(--radius); background: #dfe8f6; }
.word { fill: var(--word-color); }
text { fill: white; font-size: 18px; font-weight: 700; text-anchor: middle; }
