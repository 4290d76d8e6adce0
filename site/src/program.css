.program {
  display: flex;
  flex-wrap: wrap;
  align-items: center;
  gap: 6px 10px;
}

.billing {
  color: var(--haze);
  white-space: nowrap;
}

/* A phone that's held sideways has all this in a row under the strip. */
@media (orientation: portrait) or (height >= 520px) {
  /* Where the header is tight, the billing takes two lines, and then the buttons close up. */
  @container page (49em <= width < 66em) {
    .billing {
      max-width: 11em;
      font-size: 0.75rem;
      line-height: 1.3;
      white-space: normal;
    }
  }

  @container page (49em <= width < 56em) {
    .program { column-gap: 6px }
    .program button { padding-inline: 7px }
    .program :global(svg) { display: none }
  }

  /* Here it's under the pedal. */
  @container page (width < 49em) {
    .program {
      justify-content: center;
      margin-top: 8px;
    }

    .billing {
      flex-basis: 100%;
      text-align: center;
      white-space: normal;
    }
  }

  @container page (width < 18em) {
    .segmented button { padding-inline: 5px }
  }
}
