canvas {
  display: block;
  width: 100%;
  border-radius: 10px;
}

.theater {
  display: grid;
  grid-template-columns: 100%;
  container: stage / inline-size;
}

.theater canvas {
  grid-area: 1 / 1;
  aspect-ratio: 1200 / 500;
}

#strip {
  aspect-ratio: 1200 / 176;
  background: var(--panel);
}
