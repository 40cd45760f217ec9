.tally { display: flex; justify-content: space-between; margin: 0; padding-block: 0.6rem; }
.tally div { text-align: center; }
dt { color: var(--pale); font-size: 0.7rem; letter-spacing: 0.1em; text-transform: uppercase; }
dd { margin: 0; font-size: 1.25rem; font-weight: 700; }

.turn, #moves { --gap: 0.7rem; }
h2 { margin: 0 0 0.2rem; color: var(--gold); font-size: 1.45rem; }
p { margin: 0; }
.hint, .no-hint p { padding-inline-start: 0.7rem; border-inline-start: 3px solid var(--gold); }
.row { --gap: 0.4rem; }
.lesson { color: var(--pale); }
.row .primary { flex: 1; }

/* A screen reader only watches a status that isn't hidden, so this leaves the flow instead. */
.no-hint:empty { position: absolute; }

.packs { display: grid; gap: 0.35rem; margin: 0; padding: 0; }

li {
  --tone: var(--breaks);
  display: flex;
  align-items: center;
  gap: 0.65rem;
  padding: 0.35rem 0.7rem 0.35rem 0.45rem;
  border-radius: 0.6rem;
  background: color-mix(in srgb, var(--tone) 25%, transparent);
  line-height: 1.3;
}

li.held { --tone: var(--holds); }
li b { flex: 0 0 3.4rem; padding: 0.4rem 0; border-radius: 0.45rem; background: var(--tone); color: white; text-align: center; }
li div { display: grid; flex: 1; }
li small { color: var(--pale); }
li em { font-size: 0.8rem; font-style: normal; font-weight: 700; white-space: nowrap; }

/* On a phone the tally is one line above the ring, so that the buttons aren't pushed far down. */
@media (max-width: 56rem) {
  .tally { column-gap: 0.3rem; padding: 0.2rem 0.7rem; }
  .tally div { display: flex; flex-wrap: wrap; align-items: baseline; justify-content: center; column-gap: 0.3rem; }
  dt { font-size: 0.62rem; letter-spacing: 0.04em; }
  dd { font-size: 1rem; white-space: nowrap; }
  .turn { padding-block: 0.6rem; }
}
