.my-machines { width: min(54rem, 100% - 1.5rem); max-width: none }

.blank { color: var(--muted-foreground) }
.totals { margin-bottom: 0.5rem; color: var(--brass); font-weight: 600 }
.settled { white-space: nowrap }

/* The lines scroll under the heading and the totals. */
.lines { max-height: calc(100dvh - 14rem) }

/* A short window has no room to spare for those, so the whole dialog scrolls instead. */
@media (max-height: 30rem) {
  .lines { max-height: none; overflow: visible }
  .lines :global(th) { position: static }
}

/* On a phone's card, the loop has a row to itself. */
.lines :global(td.wrap) { grid-column: 1 / -1 }
