@import "stet/look";

@palette { color: #f0b455; gray: cool }

:root {
  color-scheme: dark;
  --night: #0c0e1f;
  --panel: #171a33;
  --edge: #2d3157;
  --cream: #f6ead0;
  --haze: #aaaccb;
  --gold: #f0b455;
  --red: #f2705f;
  --green: #7fd1a0;
  --font-heading: Georgia, "Liberation Serif", serif;

  /* The header is as tall as the look's buttons, and the rest of the window is for the ride. */
  --header-height: 2rem;
  --below-header: calc(100dvh - var(--header-height));
}

@media (pointer: coarse) {
  :root { --header-height: 2.75rem }
}

html, body {
  background: var(--night);
  color: var(--cream);
}

/* The page narrows in a short window, so that the stage, the strip and the pedal all fit. Queries
   of its width are in ems, so they follow the default font and a touch screen's larger type. */
main {
  container: page / inline-size;
  display: grid;
  grid-template-columns: 1fr auto auto;
  align-items: center;
  gap: 8px 0;
  max-width: clamp(700px, (var(--below-header) - 96px) * 1.775, 1500px);
  margin: 0 auto;
  padding: 8px 12px 40px;
}

main > * { grid-column: 1 / -1 }
main > hgroup, main > .program { grid-column: auto }

main > .switches {
  display: flex;
  grid-column: 3;
  gap: 4px;
  margin-inline-start: 10px;
}

p { margin: 0 }

h1 {
  margin: 0;
  color: var(--gold);
  font-size: clamp(1.2rem, min(2.2vw, 3.6dvh), 1.6rem);
  font-style: italic;
}

/* The title and a festival's progress together take no more height than the buttons beside them. */
hgroup {
  display: block;
  margin-block: -2px;
  margin-inline-end: 8px;
}

hgroup > * { white-space: nowrap }

h1:not(:last-child) {
  font-size: 1.2rem;
  line-height: 1;
}

.progress {
  margin-top: 0.125rem;
  color: var(--cream);
  font-size: 0.75rem;
  line-height: 1.1;
}

/* If the header has no room for the choice of film, that goes under the pedal, which has to stay in
   sight. */
@container page (width < 49em) {
  main > .program { grid-area: 5 / 1 / auto / -1 }
}

@media (width < 700px) and ((orientation: portrait) or (height >= 520px)) {
  main {
    max-width: max(18.75rem, (var(--below-header) - 143px) / 1.4);
    padding-inline: 8px;
  }

  /* In a large font, the title has to take two lines to stay clear of the buttons. */
  hgroup { margin-inline-end: 0 }
  hgroup > * { white-space: normal }
}

/* On a phone that's held sideways, the pedal goes beside the stage, under the right thumb. */
@media (orientation: landscape) and (height < 520px) {
  main {
    grid-template-columns:
      minmax(0, calc((var(--below-header) - 40px) * 1.775))
      minmax(9.375rem, 1fr);
    max-width: none;
    column-gap: 12px;
  }

  main > .switches { grid-area: 1 / 2; justify-self: end }
  main > .theater, main > #strip { grid-column: 1 }
  main > .dashboard { grid-area: 2 / 2 / 4 }
  main > .program { grid-area: 4 / 1 / auto / -1 }
}
