.poster {
  z-index: 1;
  display: grid;
  grid-area: 1 / 1;
  place-self: start;
  justify-items: start;
  gap: 0.5em;
  max-width: 53%;
  margin: 1.6%;
  padding: 0.9em 1.2em;
  border: 1px solid #f0b45566;
  border-radius: 10px;
  background: #0c0e1fe0;
  font-size: clamp(0.74rem, 1.35cqw, 1.1rem);
  line-height: 1.4;
}

/* It stays in the page while it's empty, so that a screen reader hears what it says next. */
.is-empty {
  padding: 0;
  border: 0;
}

h2 {
  margin: 0;
  color: var(--gold);
  font-family: var(--font-heading);
  font-size: 1.6em;
  line-height: 1.15;
}

/* The stage's screen has the title, so a single show's notice gives it only where it covers that. */
.tonight {
  display: none;
  color: var(--gold);
}

.is-festival { display: block }
