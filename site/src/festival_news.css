.news {
  display: grid;
  grid-template-columns: minmax(0, 640px);
  justify-content: center;
  gap: 4px;
  margin-bottom: 24px;
  padding-bottom: 16px;
  border-bottom: 1px solid;
  font-size: 1rem;
}

.news > p { text-align: center }

.news :global(:is(table, thead, tr, th, td)) {
  --row-background: var(--cream);
  border-color: #2a211840;
  background: var(--cream);
}

.ending {
  margin-block: 8px;
  font-size: 1.1rem;
  font-weight: 700;
}
