.masthead {
  display: flex;
  gap: 1rem;
  align-items: start;
  justify-content: space-between;
  scroll-margin-top: 2rem;
}

h1 { font-size: clamp(1.45rem, 4vw, 2.1rem) }
hgroup p { margin-top: 0.2rem; color: var(--muted-foreground) }

.openers { display: flex; flex: none }

.bar {
  display: flex;
  flex-wrap: wrap;
  gap: 0.5rem 1rem;
  align-items: center;
  margin-block: -0.3rem -0.4rem;
}

.levels {
  display: flex;
  padding: 3px;
  border: 1px solid var(--line);
  border-radius: 10px;
  background: var(--well);
}

.levels a {
  flex: auto;
  padding: 0.3rem 0.85rem;
  border-radius: 7px;
  color: var(--muted-foreground);
  text-align: center;
  text-decoration: none;
  white-space: nowrap;
}

.levels a:hover { color: var(--cream) }

.levels a[aria-current] {
  background: var(--secondary);
  color: var(--brass);
}

.serials {
  display: flex;
  flex: 1;
  align-items: center;
  min-height: 2.25rem;
  white-space: nowrap;
}

@media (max-width: 34rem) {
  .levels { width: 100% }
  .levels a { padding-inline: 0.4rem }
  .bar { column-gap: 0.25rem }
}
