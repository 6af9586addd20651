.route path { fill: none; stroke-linecap: round }
.casing { stroke: var(--well); stroke-width: 5; stroke-opacity: 0.7 }
.line { stroke: white; stroke-width: 2 }
.route circle { fill: white }
.route .start { fill: none; stroke: white; stroke-width: 1.5 }

text {
  fill: white;
  stroke: var(--well);
  stroke-width: 0.26em;
  stroke-linejoin: round;
  paint-order: stroke;
  font-family: var(--font-digits);
  font-weight: 700;
  text-anchor: middle;
  dominant-baseline: central;
}

label {
  display: flex;
  align-items: center;
  justify-content: space-between;
  max-width: none;
}

.title {
  color: var(--cream);
  font: 600 1.3rem var(--font-heading);
}

input {
  width: 4.6rem;
  padding-inline: 0;
  font-size: 1.15rem;
  text-align: center;
}

.way {
  display: flex;
  flex-wrap: wrap;
  gap: 0.1rem 0.25rem;
  align-content: start;
  min-height: 3em;
  margin: 0;
  padding: 0;
  color: var(--cream);
  font-size: 0.9rem;
  list-style: none;
}

.way li {
  display: flex;
  gap: 0.25rem;
  align-items: center;
  margin: 0;
}

.way li :global(svg) { color: var(--muted-foreground); font-size: 0.75rem }
.way li:last-child { color: var(--loop); font-weight: 700 }
