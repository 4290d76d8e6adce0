canvas {
  display: block;
  width: 100%;
  border-radius: 10px;
}

.theater {
  display: grid;
  grid-template-columns: 100%;
  container-type: inline-size;
}

.theater canvas {
  grid-area: 1 / 1;
  aspect-ratio: 1200 / 500;
}

#strip {
  aspect-ratio: 1200 / 176;
  background: var(--panel);
}

@media (width < 700px) and ((orientation: portrait) or (height >= 520px)) {
  #strip { aspect-ratio: 480 / 176 }
  .theater canvas { aspect-ratio: 600 / 620 }

  /* In a short window the stage gives way, since the strip, the gauges and the pedal need 262px. */
  .theater {
    justify-self: center;
    width: clamp(180px, (var(--below-header) - 262px) * 600 / 620, 100%);
  }
}
