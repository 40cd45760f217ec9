ol { display: grid; gap: 0.35rem; margin: 0; padding: 0; }
li { display: flex; align-items: center; gap: 0.65rem; line-height: 1.3; }
li div { display: grid; flex: 1; }
small { color: var(--pale); }
li > :global(button) { flex: none; }
