canvas {
  display: block;
  width: 100%;
  border-radius: 10px;
}

.theater {
  display: grid;
  container-type: inline-size;
}

.theater canvas {
  grid-area: 1 / 1;
  aspect-ratio: 1200 / 500;
}

#strip {
  aspect-ratio: 1200 / 176;
  background: var(--panel);
}

@media (width < 700px) {
  #strip { aspect-ratio: 480 / 176 }
  .theater canvas { aspect-ratio: 600 / 620 }
}
