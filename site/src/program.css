.program {
  display: flex;
  flex-wrap: wrap;
  align-items: center;
  gap: 6px 10px;
}

.billing {
  color: var(--haze);
  white-space: nowrap;
}

/* Where the header is tight, the billing takes two lines, or else it would run into the title. */
@media (width >= 700px) and (height >= 520px) and ((width < 960px) or (height < 670px)) {
  .billing {
    max-width: 11em;
    font-size: 0.75rem;
    line-height: 1.3;
    white-space: normal;
  }
}

@media (width >= 700px) and (height >= 520px) and ((width < 820px) or (height < 590px)) {
  .program { column-gap: 6px }
  .program button { padding-inline: 7px }
  .program :global(svg) { display: none }
}

@media (width < 700px) and ((orientation: portrait) or (height >= 520px)) {
  .program {
    justify-content: center;
    margin-top: 8px;
  }

  .billing {
    flex-basis: 100%;
    text-align: center;
  }
}
