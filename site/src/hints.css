p { margin: 0; padding-inline-start: 0.7rem; border-inline-start: 3px solid var(--gold); }

/* A screen reader only watches a status that isn't hidden, so this leaves the flow instead. */
.no-hint:empty { position: absolute; }
