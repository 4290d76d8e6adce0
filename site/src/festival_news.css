.news {
  display: grid;
  grid-template-columns: minmax(0, 640px);
  justify-content: center;
  gap: 4px;
  margin-bottom: 24px;
  padding-bottom: 16px;
  border-bottom: 1px solid;
  font-size: 1rem;
}

.news > p { text-align: center }

.ending {
  margin-block: 8px;
  font-size: 1.1rem;
  font-weight: 700;
}

/* The box overhangs the table, to keep its focus ring clear of the words. */
.results {
  --rule: 1px solid #2a211840;
  margin-inline: -0.625rem;
  padding-inline: 0.625rem;
  overflow-x: auto;
}

table {
  border-collapse: separate;
  border-spacing: 0;
  font-size: 1rem;
  font-variant-numeric: normal;
  line-height: 1.43;
}

th, td {
  padding: 0 0.75rem;
  border: 0;
  vertical-align: middle;
  white-space: nowrap;
}

:is(th, td):first-child { padding-inline-start: 0 }
:is(th, td):last-child { padding-inline-end: 0 }

/* The headings are as tall as the look's buttons, and the rows a little taller. */
th {
  height: var(--button-height);
  box-shadow: 0 1px var(--input);
  font-weight: 400;
}

td {
  height: calc(var(--button-height) + 0.625rem);
  border-bottom: var(--rule);
}

.figure {
  font-variant-numeric: tabular-nums;
  text-align: end;
}

small { display: none }

/* A narrow window has no room for a film's title beside its figures, so each night is a card. */
@media (width <= 48em) {
  table, tbody { display: block }
  thead { display: none }

  tr {
    display: grid;
    grid-template-columns: 1fr 1fr;
    gap: 0.5rem 0.75rem;
    padding-block: 0.75rem 0.875rem;
    border-bottom: var(--rule);
  }

  td {
    height: auto;
    padding: 0;
    border: 0;
    white-space: normal;
  }

  .film {
    grid-column: 1 / -1;
    font-weight: 600;
  }

  .figure {
    font-size: 0.875rem;
    line-height: 1.25rem;
    text-align: start;
  }

  small {
    display: block;
    color: var(--muted-foreground);
    font-size: 0.75rem;
    line-height: inherit;
  }
}
