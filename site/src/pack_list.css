.packs { display: grid; gap: 0.35rem; margin: 0; padding: 0; }

li {
  --tone: var(--breaks);
  display: flex;
  align-items: center;
  gap: 0.65rem;
  padding: 0.35rem 0.7rem 0.35rem 0.45rem;
  border-radius: 0.6rem;
  background: color-mix(in srgb, var(--tone) 25%, transparent);
  line-height: 1.3;
}

li.held { --tone: var(--holds); }
li b { flex: 0 0 3.4rem; padding: 0.4rem 0; border-radius: 0.45rem; background: var(--tone); color: white; text-align: center; }
li div { display: grid; flex: 1; }
li small { color: var(--pale); }
li em { font-size: 0.8rem; font-style: normal; font-weight: 700; white-space: nowrap; }
