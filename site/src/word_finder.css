ul {
  display: grid;
  grid-template-columns: repeat(auto-fill, minmax(6.2rem, 1fr));
  align-content: start;
  height: min(16rem, 35dvh);
  margin: 0;
  padding: 0;
  overflow-y: auto;
  color: var(--pale);
  list-style: none;
}
