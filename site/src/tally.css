.tally { display: flex; justify-content: space-between; margin: 0; padding-block: 0.6rem; }
.tally div { text-align: center; }
dt { color: var(--pale); font-size: 0.7rem; letter-spacing: 0.1em; text-transform: uppercase; }
dd { margin: 0; font-size: 1.25rem; font-weight: 700; }

/* On a phone the tally is one line above the ring, so that the buttons aren't pushed far down. */
@media (max-width: 56rem) {
  .tally { column-gap: 0.3rem; padding: 0.2rem 0.7rem; }
  .tally div { display: flex; flex-wrap: wrap; align-items: baseline; justify-content: center; column-gap: 0.3rem; }
  dt { font-size: 0.62rem; letter-spacing: 0.04em; }
  dd { font-size: 1rem; white-space: nowrap; }
}
