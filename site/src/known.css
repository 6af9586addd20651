.known :global(:is(th, td)) { height: auto; padding: 0.2rem 0.65rem }

.known.long { max-height: 80dvh }

.known-turn { color: var(--cream) }
.known-turn:hover { color: var(--brass); text-decoration: underline }

.yours {
  display: flex;
  gap: 0.3rem;
  align-items: center;
}

.yours .digits { margin-inline-end: 0.5rem }
