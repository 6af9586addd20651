.sky {
  display: grid;
  grid-template-columns: minmax(0, 1fr);
  overflow: hidden;
  border: 1px solid var(--line);
  border-radius: 14px;
  background: var(--well);
}

/* The picture covers the frame's own focus ring. */
.sky:has(:global(.zoomable-frame):focus-visible) { outline: 2px solid var(--brass) }

/* The buttons go below the picture, since in its corner they could hide a whole basin. */
.sky :global(.zoomable-buttons) {
  position: static;
  justify-content: end;
  padding: 0.25rem 0.5rem 0.5rem;
}

.layers {
  position: relative;
  cursor: crosshair;
  background: var(--well);
}

svg {
  display: block;
  max-width: 100%;
}

.basins { transition: opacity 0.4s }
.flowing .basins { opacity: 0.3 }

.overlay {
  position: absolute;
  inset: 0;
}

.sight { stroke: var(--brass); stroke-width: 2.5 }

.glow {
  fill: var(--loop);
  opacity: 0.045;
}

.band {
  fill: none;
  stroke: var(--loop);
  stroke-linecap: round;
  animation: unfold 0.8s ease-out backwards;
}

.twigs { stroke-width: 0.25; stroke-opacity: 0.3 }
.river { stroke-opacity: 0.8 }

.dots {
  stroke: color-mix(in srgb, var(--loop) 65%, white);
  stroke-width: 1.3;
}

/* A basin with only a few numbers has room to draw them larger. */
.sparse .twigs { stroke-width: 0.7; stroke-opacity: 0.6 }
.sparse .dots { stroke-width: 3 }

.home circle {
  fill: var(--well);
  stroke: var(--loop);
  stroke-width: 2;
}

.home .stop { fill: white; stroke-width: 1 }

.home text {
  fill: var(--loop);
  font: 600 24px var(--font-heading);
  text-anchor: middle;
  dominant-baseline: central;
}

.home text.alone {
  fill: white;
  font: 700 15px var(--font-digits);
}

/* The pointer goes through it, to the dots beneath. */
:global(#members) { pointer-events: none }

.members {
  box-sizing: content-box;
  max-width: 21ch;
  padding: 0.25rem 0.6rem;
  border: 1px solid var(--loop);
  border-radius: 8px;
  background: var(--popover);
  color: var(--cream);
  font-size: 0.9rem;
}

@keyframes unfold {
  from { opacity: 0 }
}
