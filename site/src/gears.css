.works {
  width: 100%;
  margin-inline: auto;
}

svg {
  display: block;
  width: 100%;
  filter: drop-shadow(0 4px 6px #0009);
}

.gear { transition: rotate 1.1s cubic-bezier(0.3, 0, 0.2, 1) }

.gear path {
  fill: var(--brass-dim);
  stroke: var(--brass);
  stroke-linejoin: round;
}

.gear.open path { fill: #c59a45 }

/* Six dashes of a thick stroke make the holes between the spokes. */
.spokes {
  fill: none;
  stroke: #141b28;
  stroke-width: 12;
  stroke-dasharray: 25.5 8.01;
}

.hub {
  fill: var(--well);
  stroke: var(--brass);
  stroke-width: 1.5;
}

text {
  fill: var(--brass);
  font: 600 24px var(--font-heading);
  text-anchor: middle;
  dominant-baseline: central;
}

ol {
  display: grid;
  grid-auto-columns: minmax(0, 1fr);
  grid-auto-flow: column;
  gap: 0.4rem;
  margin: 0.5rem 0 0;
  padding: 0 2%;
  list-style: none;
}

li {
  display: grid;
  place-content: center;
  margin: 0;
  padding: 0.2rem 0.3rem;
  border: 1px dashed var(--brass-dim);
  border-radius: 5px;
  color: var(--muted-foreground);
  font-size: 0.85rem;
  line-height: 1.25;
  text-align: center;
}

li.open {
  border: 1px solid var(--brass);
  background: var(--brass);
  color: #201604;
  font-weight: 600;
}
