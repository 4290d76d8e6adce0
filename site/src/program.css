.program {
  display: flex;
  flex-wrap: wrap;
  align-items: center;
  gap: 6px 10px;
}

.billing {
  color: var(--haze);
  white-space: nowrap;
}
