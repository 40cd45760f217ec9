.turn, .moves { --gap: 0.7rem; }
h2 { margin: 0 0 0.2rem; color: var(--gold); font-size: 1.45rem; }
p { margin: 0; }
.row { --gap: 0.4rem; }
.lesson { color: var(--pale); }
.row .primary { flex: 1; }

@media (max-width: 56rem) {
  .turn { padding-block: 0.6rem; }
}
