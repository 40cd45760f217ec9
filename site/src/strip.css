section { --gap: 0.6rem; }
h2 { margin: 0; color: var(--pale); font: 0.7rem var(--font-sans); letter-spacing: 0.1em; text-transform: uppercase; }
p { margin: 0; color: var(--pale); }

.strip { display: flex; gap: 2px; }

button {
  flex: 1;
  min-width: 0;
  height: 2.5rem;
  padding: 0;
  border-radius: 0.3rem;
  background: #f0e6cf;
  color: #281810;
  font-size: 1.15rem;
  font-weight: 800;
  text-align: center;
}

button:disabled { opacity: 0.85; }
button.moved { background: var(--gold); }
button[aria-pressed="true"] { background: var(--gold); translate: 0 -4px; }

.threat {
  width: 0.75rem;
  border-radius: 1rem;
  background: var(--breaks);
  color: white;
  font-size: 0.7rem;
  font-weight: 700;
  line-height: 2.5rem;
  text-align: center;
}

.threat.held { background: var(--holds); }

ul { display: flex; flex-wrap: wrap; gap: 0.3rem; margin: 0; padding: 0; list-style: none; }
li { padding: 0.1rem 0.6rem; border-radius: 1rem; background: var(--word-color); color: white; font-size: 0.78rem; font-weight: 700; letter-spacing: 0.06em; }

@media (max-width: 56rem) {
  section.card { padding-block: 0.5rem; }
  h2 { position: absolute; clip-path: inset(50%); }
}
