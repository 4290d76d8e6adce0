.program {
  display: flex;
  flex-wrap: wrap;
  align-items: center;
  gap: 6px 10px;
}

.billing {
  color: var(--haze);
  white-space: nowrap;
}

/* Where the header is tight, the billing takes two lines, or else the title would take three. */
@media (width >= 700px) and (height >= 520px) and ((width < 750px) or (height < 550px)) {
  .billing {
    max-width: 10em;
    white-space: normal;
  }
}

@media (width < 700px) and ((orientation: portrait) or (height >= 520px)) {
  .program {
    justify-content: center;
    margin-top: 8px;
  }

  .billing {
    flex-basis: 100%;
    text-align: center;
  }
}
