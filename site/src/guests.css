h2 {
  margin: 24px 0 12px;
  color: var(--gold);
  font-family: var(--font-heading);
  font-size: 1.3rem;
}

ul {
  display: grid;
  grid-template-columns: repeat(auto-fill, minmax(min(300px, 100%), 1fr));
  gap: 8px;
  margin: 0;
  padding: 0;
}

li {
  display: grid;
  grid-template: auto 1fr / 56px 1fr;
  gap: 2px 12px;
  margin: 0;
  padding: 12px;
  border-radius: 10px;
  background: var(--panel);
}

li > :global(canvas) { grid-row: 1 / 3 }

h3 {
  display: flex;
  justify-content: space-between;
  margin: 0;
  font-size: 1rem;
}

p, small {
  color: var(--haze);
  font-weight: 400;
}

.unhappy { color: var(--red) }
.gone { opacity: 0.6 }

.away {
  background: none;
  box-shadow: inset 0 0 0 1px var(--edge);
}

.away > :global(canvas) { opacity: 0.4 }

.excuse {
  grid-column: 2;
  color: var(--gold);
}
