.solved {
  display: grid;
  grid-template: "chart result" auto "chart readings" 1fr / minmax(0, 1fr) 23rem;
  gap: 1rem 1.25rem;
  align-items: start;
}

.result { grid-area: result; border-color: var(--brass-dim) }
.panel.result > header { align-items: center; column-gap: 0.4rem }
.result h2 { outline: none }

.opened :global(svg) {
  max-height: 5.2rem;
}

.chart, .readings {
  display: grid;
  grid-template-columns: minmax(0, 1fr);
  gap: 1rem;
}

.chart { grid-area: chart; gap: 0.6rem }
.readings { grid-area: readings }

.key { font-size: 0.9rem }

.legend {
  display: grid;
  gap: 0.7rem;
  margin: 0;
  padding: 0;
  list-style: none;
}

.legend li {
  display: flex;
  gap: 0.6rem;
  margin: 0;
}

.legend li > div {
  display: grid;
  flex: 1;
  gap: 0.15rem;
}

.legend small { color: var(--muted-foreground) }

.share {
  min-width: 3px;
  height: 3px;
  border-radius: 2px;
  background: var(--loop);
}

@media (max-width: 60rem) {
  .solved { grid-template: "result" "chart" "readings" / minmax(0, 1fr) }
}
