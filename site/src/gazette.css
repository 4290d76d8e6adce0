#gazette {
  margin-top: 16px;
  padding: clamp(16px, 3vw, 36px);
  border-radius: 4px;
  outline: none;
  background: var(--cream);
  color: #2a2118;
  font-family: var(--font-heading);
}

header {
  margin-bottom: 24px;
  padding-bottom: 16px;
  border-bottom: 1px solid;
  text-align: center;
}

.masthead {
  padding-bottom: 8px;
  border-bottom: 4px double;
  font-size: 1.15rem;
  letter-spacing: 0.18em;
  text-transform: uppercase;
}

h2 {
  margin: 14px 0 6px;
  font-size: clamp(1.7rem, 4.5vw, 2.9rem);
  font-weight: 700;
  line-height: 1.1;
}

.summary { font-size: 1.1rem }

.letters {
  display: grid;
  grid-template-columns: repeat(auto-fill, minmax(min(290px, 100%), 1fr));
  gap: 22px 32px;
}

article {
  display: grid;
  grid-template: auto auto 1fr / 56px 1fr;
  gap: 2px 14px;
}

article > :global(canvas) { grid-row: 1 / 4 }

h3 {
  display: flex;
  justify-content: space-between;
  margin: 0;
  font-size: 1.1rem;
  font-weight: 700;
}

article p, article footer {
  font-size: 1rem;
  line-height: 1.4;
}

article footer { margin-top: 4px }

.stars {
  color: #a8443a;
  letter-spacing: 0.08em;
}
