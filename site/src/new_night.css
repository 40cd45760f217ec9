.seasons { display: grid; gap: 0.5rem; }

.seasons label {
  display: flex;
  align-items: center;
  gap: 0.8rem;
  width: 100%;
  padding: 0.6rem 0.9rem;
  border: 1px solid #ffffff2a;
  border-radius: var(--radius);
  cursor: pointer;
}

.seasons label:has(:checked) { border-color: var(--gold); background: #f5c56614; }
.seasons span:not(.badge) { display: grid; flex: 1; }
b { font-family: var(--font-heading); font-size: 1.15rem; }
