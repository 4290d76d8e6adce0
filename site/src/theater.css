canvas {
  display: block;
  width: 100%;
  border-radius: 10px;
}

.theater { display: grid }

.theater canvas {
  grid-area: 1 / 1;
  aspect-ratio: 1200 / 500;
}

@media (width < 700px) {
  .theater canvas { aspect-ratio: 600 / 620 }
}
