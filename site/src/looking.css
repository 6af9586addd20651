.offer {
  display: grid;
  gap: 0.35rem;
  padding: 0.5rem 0.4rem 0.1rem;
  border-top: 1px solid var(--line);
  color: var(--muted-foreground);
}

.offer b { color: var(--cream) }

.places {
  display: flex;
  flex-wrap: wrap;
  gap: 0.4rem;
}

.looks {
  display: grid;
  gap: 0.25rem;
  margin: 0;
  padding: 0;
  font-size: 0.9rem;
  list-style: none;
}

.looks li {
  display: grid;
  margin: 0;
  padding: 0.25rem 0.65rem;
  border-radius: 8px;
  background: color-mix(in srgb, var(--brass) 10%, transparent);
}

.seen { color: var(--cream); text-align: start }
.seen:hover { text-decoration: underline }
.seen b { color: var(--brass) }

.mark {
  display: flex;
  gap: 0.3rem;
  align-items: center;
}
