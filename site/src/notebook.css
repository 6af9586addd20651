.blank {
  max-width: 32rem;
  margin: 2rem auto 2.5rem;
  color: var(--muted-foreground);
  text-align: center;
}

.found {
  display: flex;
  flex-wrap: wrap;
  gap: 0.4rem;
  margin: 0;
  padding: 0;
  list-style: none;
}

.found li {
  display: flex;
  flex-wrap: wrap;
  gap: 0.2rem;
  align-items: center;
  margin: 0;
  padding: 0.3rem 0.6rem 0.3rem 0.35rem;
  border-radius: 1.1rem;
  background: color-mix(in srgb, var(--loop) 11%, transparent);
  color: var(--loop);
}

.member, .fed { color: var(--cream) }
.member:hover, .fed:hover { color: var(--brass); text-decoration: underline }
.member { padding-inline: 0.2rem }
.peeked { color: var(--brass) }

.entries {
  max-height: 32rem;
}

/* The button's words line up with the numbers above and below it. */
.first-turn button { margin-inline-start: -0.6rem }

.fit {
  display: flex;
  gap: 0.3rem;
  align-items: center;
  min-width: 6.4rem;
}

/* All five columns have to fit a phone, or the peeks would be out of sight. */
@container (max-width: 34rem) {
  .entries :global(:is(th, td)) { padding-inline: 0.25rem; font-size: 0.8rem }
  .entries :global(th), .fit { line-height: 1.2; white-space: normal }
  .first-turn button :global(svg) { display: none }
  .first-turn button { color: var(--brass) }
  .fit { min-width: 0; gap: 0.1rem }
}

/* The narrowest have no room for a sort arrow beside its heading, so it goes on top. */
@container (max-width: 22rem) {
  .entries :global(:is(th, td)) { padding: 0.15rem; overflow: visible }
  .entries :global(th) { vertical-align: bottom }
  .entries :global(:is(th, td):nth-child(4)) { padding-inline-start: 0.4rem }
  .first-turn button { margin: 0; padding-inline: 0.4rem }

  .entries :global(.table-sort) {
    flex-direction: column-reverse;
    gap: 0;
    align-items: end;
    width: 100%;
    height: auto;
    margin: 0;
    padding: 0;
  }
}
