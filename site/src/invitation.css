.invitation { --gap: 0.6rem; grid-area: side; align-self: start; padding: 1.2rem; text-align: center; }
.invitation :global(p) { margin: 0; }
h2 { margin: 0; outline: none; color: var(--gold); font-family: var(--font-heading); font-size: 1.6rem; }
.squares { font-size: 1.3rem; }
strong { font-family: var(--font-heading); font-size: 2.2rem; }
