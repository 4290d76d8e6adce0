/* The page has three layouts, and each keeps the stage, the strip and the pedal in sight at once.

   Wide      is for a window of 700 by 520 or more. The header, the stage, the strip and a row of
             gauges are one above another, and the pedal is in the middle of that row. The views'
             own sheets are written for this layout, and this file has all that the others change.
   Upright   is for a phone that's held upright: a window under 700 wide that isn't Sideways. The
             stage and the strip are taller, and the pedal is under the gauges.
   Sideways  is for a phone that's held sideways: a window that's wider than it's tall, and under
             520 tall. The gauges and the pedal are beside the stage, under the right thumb.

   Wide's page is never under 700 across, to keep its row of gauges and its pictures readable. At
   that width it needs a window that's nearly 520 tall.

   Within a layout, words make room for each other as the page narrows. Those steps are in ems of
   the page's own width, so that they follow the default font and a touch screen's larger type.

   Under 66em  the header has no room for the longest billing on one line.
   Under 56em  it has none for roomy buttons either, nor a gauge for its name beside its reading.
   Under 49em  it has none for the choice of film at all, which goes under the pedal.
   Under 18em  the four buttons for a length fit in a row only if they close up.

   The paper's table of nights is under all of this, and follows only the window's width. At 48em or
   less, festival_news.css turns its rows into cards.

   A rule for a view's element begins with `main`, so that it outranks the view's own sheet. */

/* The header is as tall as the look's buttons, and the rest of the window is for the ride. */
:root {
  --button-height: 2rem;
  --below-header: calc(100dvh - var(--button-height));

  /* Outside Upright, the stage is 1200 by 500 and the strip 1200 by 176. So together they're 1200 /
     676 times as wide as they're tall. */
  --width-per-height: 1.775;
}

@media (pointer: coarse) {
  :root { --button-height: 2.75rem }
}

/* Wide */

main {
  container: page / inline-size;
  display: grid;
  grid-template-columns: 1fr auto auto;
  align-items: center;
  gap: 8px 0;
  margin: 0 auto;
  padding: 8px 12px 40px;

  /* The page narrows until the pictures fit the height that's left for them, and stops growing at
     1500px on a large screen. The 96px is 8 of padding, three gaps of 8, 56 for the pedal and its
     shadow, and 8 to spare under that. */
  max-width: clamp(700px, (var(--below-header) - 96px) * var(--width-per-height), 1500px);
}

main > * { grid-column: 1 / -1 }
main > hgroup, main > .program { grid-column: auto }
main > .switches { grid-column: 3 }

@container page (width < 49em) {
  main > .program { grid-area: 5 / 1 / auto / -1 }
}

/* Wide and Upright. CSS has no "else", so this query is the opposite of the one for Sideways. */

@media (orientation: portrait) or (height >= 520px) {
  @container page (49em <= width < 66em) {
    main .billing {
      max-width: 11em;
      font-size: 0.75rem;
      line-height: 1.3;
      white-space: normal;
    }
  }

  @container page (49em <= width < 56em) {
    main .program { column-gap: 6px }
    main .program button { padding-inline: 7px }
    main .program svg { display: none }
  }

  @container page (width < 56em) {
    main .gauge {
      grid-template-columns: 1fr;
      gap: 0;
      font-size: min(0.85rem, 4.3vw);
    }
  }

  @container page (width < 49em) {
    main .program {
      justify-content: center;
      margin-top: 8px;
    }

    main .billing {
      flex-basis: 100%;
      text-align: center;
      white-space: normal;
    }
  }

  @container page (width < 18em) {
    main .segmented button { padding-inline: 5px }
  }

  /* Upright. Stet code can't name a sheet's query, so paint/layout.stet repeats this one. */

  @media (width < 700px) {
    /* The stage is 600 by 620 and the strip 480 by 176, so together they're 620 / 600 + 176 / 480,
       or 1.4, times as tall as they're wide. The rest takes 157px: 8 of padding, three gaps of 8,
       and 125 for the gauges and the pedal. The 143px is that and 8 to spare, less the 22 that the
       pictures save by being 16 narrower than the page. The header and the four gauges need
       18.75rem. */
    main {
      max-width: max(18.75rem, (var(--below-header) - 143px) / 1.4);
      padding-inline: 8px;
    }

    main #strip { aspect-ratio: 480 / 176 }
    main .theater canvas { aspect-ratio: 600 / 620 }

    /* Once the page can't narrow, the stage gives way by itself. The 262px is those 157, 104 for
       the narrowest strip and 1 to spare. No window that's promised to fit takes it as low as
       180px. */
    main .theater {
      justify-self: center;
      width: clamp(180px, (var(--below-header) - 262px) * 600 / 620, 100%);
    }

    /* In a large font, the title has to take two lines to stay clear of the buttons. */
    main hgroup { margin-inline-end: 0 }
    main hgroup > * { white-space: normal }

    /* The notice covers the stage's screen, and so gives the title. It's wider than the smallest
       stage, or its words would be tall enough to push the pedal out. */
    main .tonight { display: block }

    main .poster:not(.is-empty) {
      align-content: center;
      justify-items: center;
      justify-self: center;
      width: max(94%, 280px);
      max-width: none;
      min-height: 50%;
      margin: 2% 0;
      background: #0c0e1f;
      font-size: clamp(0.75rem, 3.9cqw, 1.1rem);
      text-align: center;
    }

    main .dashboard {
      grid-template-columns: repeat(4, 1fr);
      column-gap: 12px;
    }

    main .big {
      grid-area: 2 / 1 / auto / -1;
      height: 64px;
    }
  }
}

/* Sideways */

@media (orientation: landscape) and (height < 520px) {
  /* The 40px is 8 of padding, two gaps of 8, and 16 to spare under the strip. A gauge's name and
     its reading need 9.375rem to be side by side. */
  main {
    grid-template-columns:
      minmax(0, calc((var(--below-header) - 40px) * var(--width-per-height)))
      minmax(9.375rem, 1fr);
    max-width: none;
    column-gap: 12px;
  }

  main > .switches { grid-area: 1 / 2; justify-self: end }
  main > .theater, main > #strip { grid-column: 1 }
  main > .program { grid-area: 4 / 1 / auto / -1 }

  main > .dashboard {
    grid-area: 2 / 2 / 4;
    grid-template-columns: minmax(0, 1fr);
  }

  /* The pedal has the height that's left, after 250px for the header and the four gauges. */
  main .big {
    padding-inline: 8px;
    white-space: normal;
    line-height: 1.1;
    order: 1;
    height: clamp(48px, 100dvh - 250px, 96px);
  }
}

/* In any layout, a notice that kept to one side of a stage under 480px would be tall enough to push
   the strip down. So it covers the stage's screen, and gives the title. */
@container stage (width < 480px) {
  main .tonight { display: block }

  main .poster:not(.is-empty) {
    gap: 0.3em;
    max-width: none;
    padding: 0.5em 0.8em;
  }
}
