.stack { --gap: 0.7rem; }
h2, p { margin: 0; }

b { padding: 0.15rem 0.5rem; border-radius: 0.45rem; background: var(--breaks); color: white; }
b.held { background: var(--holds); }

.stack :global(:is(tr, th, td)) { --row-background: transparent; background: none; }
