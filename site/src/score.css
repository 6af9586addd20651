.score {
  display: flex;
  gap: 0.7rem;
  align-items: center;
  white-space: nowrap;
}

/* A coin. */
.spent::before {
  content: "";
  display: inline-block;
  width: 1rem;
  height: 1rem;
  margin-inline-end: 0.4rem;
  border-radius: 50%;
  background: var(--brass);
  box-shadow: inset 0 0 0 2px var(--brass), inset 0 0 0 3px var(--brass-dim);
  vertical-align: -0.15rem;
}

.spent b { color: var(--cream) }

.stars, .stars span { display: flex }
.stars { gap: 0.1rem; color: #56657d; font-size: 1.1rem }
.earned { color: var(--brass) }
.earned :global(svg) { fill: currentColor }
