.stack { --gap: 0.7rem; }
h2, p { margin: 0; }
h2 { outline: none; }

b { padding: 0.15rem 0.5rem; border-radius: 0.45rem; background: var(--breaks); color: white; }
b.held { background: var(--holds); }

.stack :global(:is(tr, th, td)) { --row-background: transparent; background: none; }

@media (max-width: 26rem) {
  .stack :global(:is(th, td)) { min-width: 0; padding-inline: 0.15rem; font-size: 0.78rem; }
  b, .small { padding-inline: 0.35rem; }
}

/* The last column only fits if it wraps, and the table takes some of the dialog's margin. */
@media (width < 20rem) {
  .stack { margin-inline: -0.8rem; }
  .stack :global(td) { white-space: normal; }
  .small { white-space: nowrap; }
}
