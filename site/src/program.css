.program {
  display: flex;
  flex-wrap: wrap;
  align-items: center;
  gap: 6px 10px;
}

.billing {
  color: var(--haze);
  white-space: nowrap;
}

@media (width < 700px) {
  .program {
    justify-content: center;
    margin-top: 8px;
  }

  .billing {
    flex-basis: 100%;
    text-align: center;
  }
}
