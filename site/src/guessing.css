.guessing {
  display: grid;
  gap: 0.5rem;
}

.advice {
  color: var(--cream);
  text-align: center;
}

button.primary { min-height: 2.6rem }

footer {
  display: flex;
  align-items: baseline;
  justify-content: space-between;
  color: var(--muted-foreground);
  font-size: 0.9rem;
}

.report {
  display: grid;
  gap: 0.5rem;
  justify-items: start;
  padding: 0.7rem 0.8rem;
  border-radius: 8px;
  background: color-mix(in srgb, var(--bad) 12%, transparent);
  animation: shake 0.35s;
}

.report b { color: var(--bad) }

@keyframes shake {
  25% { translate: -5px }
  75% { translate: 5px }
}
