main {
  display: grid;
  grid-template: "field header" auto "field standing" auto "field side" 1fr / minmax(0, max(34rem, 100dvh - 2rem)) 23rem;
  gap: 0.75rem 2.5rem;
  justify-content: center;
  min-height: 100dvh;
  padding: 1rem 1.5rem;
  overflow: clip;
  isolation: isolate;
}

main.invited { grid-template: "header" auto "side" 1fr / minmax(0, 26rem); }

header { grid-area: header; }
.standing { grid-area: standing; }

.field { grid-area: field; position: relative; align-self: start; }
.side { grid-area: side; display: grid; gap: 0.75rem; align-content: start; }

@media (max-width: 56rem) {
  main {
    grid-template: "header" auto "standing" auto "field" auto "side" 1fr / minmax(0, 38rem);
    gap: 0.5rem;
    padding: 0.5rem;
  }

  .field { margin-inline: -0.5rem; }
  .side { gap: 0.5rem; }
}
