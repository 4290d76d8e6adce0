@import "stet/look";

@palette { color: #f0b455 }

:root {
  color-scheme: dark;
  --night: #0c0e1f;
  --panel: #171a33;
  --edge: #2d3157;
  --cream: #f6ead0;
  --haze: #aaaccb;
  --gold: #f0b455;
  --red: #f2705f;
  --green: #7fd1a0;
  --font-heading: Georgia, "Liberation Serif", serif;
}

html, body {
  background: var(--night);
  color: var(--cream);
}

/* The page narrows in a short window, so that the stage, the strip and the pedal all fit. */
main {
  display: grid;
  grid-template-columns: minmax(0, 1fr);
  gap: 8px;
  max-width: clamp(700px, (100dvh - 128px) * 1.775, 1500px);
  margin: 0 auto;
  padding: 8px 12px 40px;
}

main > header {
  display: flex;
  flex-wrap: wrap;
  align-items: center;
  gap: 6px 12px;
}

h1 {
  margin: 0 auto 0 0;
  color: var(--gold);
  font-size: 1.6rem;
  font-style: italic;
}

@media (width < 700px) {
  main { padding-inline: 8px }
  h1 { font-size: 1.25rem }
}
