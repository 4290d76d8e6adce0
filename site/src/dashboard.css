.dashboard {
  display: grid;
  grid-template-columns: 1fr 1fr 1.6fr 1fr 1fr;
  align-items: center;
  gap: 8px 24px;
}

.gauge {
  display: grid;
  grid-template-columns: 1fr auto;
  align-items: baseline;
  gap: 4px;
  white-space: nowrap;
}

.gauge span { color: var(--haze) }
.gauge strong { font-variant-numeric: tabular-nums }

.track {
  position: relative;
  grid-column: 1 / -1;
  height: 10px;
  overflow: hidden;
  border-radius: 5px;
  background: var(--edge);
}

.fill {
  height: 100%;
  background: var(--fill, var(--cream));
}

/* This has a line at the limit, and hatches the part of the track that's out of reach. */
.limit {
  position: absolute;
  inset: 0 0 0 auto;
  border-left: 2px solid var(--cream);
  background: repeating-linear-gradient(135deg, var(--night) 0 3px, var(--edge) 3px 6px);
}

.legs { --fill: var(--green) }
.lamp { --fill: var(--gold) }
.audience { --fill: #a9a3f0 }

.low {
  --fill: var(--red);
  color: var(--red);
}

.big {
  height: 52px;
  margin-bottom: 4px;
  border: 0;
  border-radius: 26px;
  background: var(--gold);
  box-shadow: 0 4px 0 #9a6a1e;
  color: #2a1a05;
  font-size: 1.15rem;
  font-weight: 700;
  touch-action: none;
  user-select: none;
  -webkit-touch-callout: none;
}

.down {
  translate: 0 4px;
  background: #ffd58c;
  box-shadow: none;
}
