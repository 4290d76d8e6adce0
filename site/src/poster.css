.poster {
  z-index: 1;
  display: grid;
  grid-area: 1 / 1;
  place-self: start;
  justify-items: start;
  gap: 0.5em;
  max-width: 53%;
  margin: 1.6%;
  padding: 0.9em 1.2em;
  border: 1px solid #f0b45566;
  border-radius: 10px;
  background: #0c0e1fe0;
  font-size: clamp(0.74rem, 1.35cqw, 1.1rem);
  line-height: 1.4;
}

/* It stays in the page while it's empty, so that a screen reader hears what it says next. */
.is-empty {
  padding: 0;
  border: 0;
}

h2 {
  margin: 0;
  color: var(--gold);
  font-family: var(--font-heading);
  font-size: 1.6em;
  line-height: 1.15;
}

/* The stage's screen has the title, so a single show's notice gives it only where it covers that. */
.tonight {
  display: none;
  color: var(--gold);
}

.is-festival { display: block }

@media (width < 700px) and ((orientation: portrait) or (height >= 520px)) {
  .tonight { display: block }

  /* It's wider than the smallest stage, or its words would be tall enough to push the pedal out. */
  .poster:not(.is-empty) {
    align-content: center;
    justify-items: center;
    justify-self: center;
    width: max(94%, 280px);
    max-width: none;
    min-height: 50%;
    margin: 2% 0;
    background: #0c0e1f;
    font-size: clamp(0.75rem, 3.9cqw, 1.1rem);
    text-align: center;
  }
}

/* Beside the screen of a very small stage, the words would be tall enough to push the strip down. */
@container (width < 480px) {
  .tonight { display: block }

  .poster:not(.is-empty) {
    gap: 0.3em;
    max-width: none;
    padding: 0.5em 0.8em;
  }
}
