.banner {
  display: flex;
  align-items: center;
  justify-content: space-between;
  gap: 0.5rem;
  padding-block: 0.5rem;
  border-color: #b9a2ff;
  background: #3b2a75;
}

.banner h2 { margin: 0; outline: none; color: white; font-size: 1rem; }
.banner button { flex: none; border: 1px solid #b9a2ff; }

.stack { --gap: 0.7rem; }
p { margin: 0; }

/* The strip's height changes with its words, so it goes below, and the tabs keep still. */
.views { order: -1; }
.views :global([role="tab"]) { flex: 1; background: none; }

/* The three names have to fit without scrolling, so they close up, and then wrap if they must. */
@media (max-width: 24rem) {
  .views :global([role="tablist"]) { gap: 0.4rem; }
  .views :global([role="tab"]) { flex: auto; white-space: normal; }
}
