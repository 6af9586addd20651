.tide path {
  fill: none;
  stroke: color-mix(in srgb, var(--loop) 55%, white);
  stroke-linecap: round;
}

.playback {
  display: flex;
  flex-wrap: wrap;
  gap: 0.4rem 1rem;
  align-items: center;
}

button { min-width: 9.5rem }
input { flex: 1 1 6rem; width: auto; max-width: none; accent-color: var(--brass) }

/* The width is fixed so that the slider holds still as the words change. */
.home-count {
  flex: 0 1 19rem;
  color: var(--muted-foreground);
  font-variant-numeric: tabular-nums;
}

b { color: var(--cream) }
