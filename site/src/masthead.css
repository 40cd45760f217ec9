h1 { margin: 0; color: #fff8e8; font-size: 2.4rem; line-height: 1.1; }
p { margin: 0 0 0.6rem; color: #e4ecff; }
.warning { margin: 0.6rem 0 0; color: var(--gold); }

h1 + .tools { margin-top: 0.6rem; }
.tools { display: flex; flex-wrap: wrap; gap: 0.3rem; }
button:not(.icon) { flex: 1 0 auto; gap: 0.25rem; padding-inline: 0.4rem; }

@media (max-width: 56rem) {
  h1 { display: inline; margin-inline-end: 0.6rem; font-size: 1.45rem; }
  p { display: inline-block; font-size: 0.8rem; }
}

/* The words alone keep the buttons in one row. */
@media (max-width: 24rem) {
  button:not(.icon) :global(svg) { display: none; }
}
