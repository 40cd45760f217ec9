ol { display: grid; grid-template-columns: repeat(auto-fit, minmax(3rem, 1fr)); gap: 0.3rem; margin: 0; padding: 0; }

li {
  display: grid;
  padding: 0.35rem 0;
  border-radius: 0.45rem;
  background: var(--holds);
  line-height: 1.2;
  text-align: center;
}

li, small { color: white; }
li.broken { background: var(--breaks); }
.row { --gap: 0.4rem; }
.row > :global(button) { flex: 1 0 auto; }

p { display: flex; align-items: baseline; justify-content: space-between; margin: 0; }
strong { font-family: var(--font-heading); font-size: 2.2rem; }

/* The margin keeps the lines clear of the toast that comes with them. */
textarea { width: 100%; background: #0b1433; resize: none; scroll-margin-bottom: 6rem; }
