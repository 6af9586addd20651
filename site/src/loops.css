.ring {
  display: block;
  width: 100%;
}

.track, .arrow {
  fill: none;
  stroke: var(--loop);
  stroke-linecap: round;
  stroke-linejoin: round;
}

.track { opacity: 0.45 }
.arrow { stroke-width: 2 }

.bead {
  fill: var(--loop);
  animation: orbit 6s linear infinite;
}

.member rect {
  fill: var(--well);
  stroke: var(--loop);
}

.member.large > * { scale: 1.4 }

text {
  fill: var(--cream);
  font: 600 15px var(--font-digits);
  text-anchor: middle;
  dominant-baseline: central;
}

text.name {
  fill: var(--loop);
  font: 600 44px var(--font-heading);
}

@keyframes orbit {
  to { rotate: 360deg }
}

.letter {
  display: inline-grid;
  flex: none;
  place-content: center;
  width: 1.5rem;
  height: 1.5rem;
  border-radius: 50%;
  background: var(--loop);
  color: var(--night);
  font-size: 0.85rem;
  font-weight: 700;
}

.cycle { color: var(--cream); font-size: 0.9rem }
