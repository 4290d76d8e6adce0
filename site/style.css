@import "stet/look";
@import "./layout.css";

@palette { color: #f0b455; gray: cool }

:root {
  color-scheme: dark;
  --night: #0c0e1f;
  --panel: #171a33;
  --edge: #2d3157;
  --cream: #f6ead0;
  --haze: #aaaccb;
  --gold: #f0b455;
  --red: #f2705f;
  --green: #7fd1a0;
  --font-heading: Georgia, "Liberation Serif", serif;
}

html, body {
  background: var(--night);
  color: var(--cream);
}

.switches {
  display: flex;
  gap: 4px;
  margin-inline-start: 10px;
}

p { margin: 0 }

h1 {
  margin: 0;
  color: var(--gold);
  font-size: clamp(1.2rem, min(2.2vw, 3.6dvh), 1.6rem);
  font-style: italic;
}

/* The title and a festival's progress together take no more height than the buttons beside them. */
hgroup {
  display: block;
  margin-block: -2px;
  margin-inline-end: 8px;
}

hgroup > * { white-space: nowrap }

h1:not(:last-child) {
  font-size: 1.2rem;
  line-height: 1;
}

.progress {
  margin-top: 0.125rem;
  color: var(--cream);
  font-size: 0.75rem;
  line-height: 1.1;
}
