.note {
  max-width: none;
  padding: 0.6rem 1rem;
  border-radius: 10px;
  background: color-mix(in srgb, var(--brass) 10%, transparent);
}

b { color: var(--brass); font-weight: 600 }

.damage {
  display: flex;
  gap: 1rem;
  align-items: center;
  justify-content: space-between;
  background: color-mix(in srgb, var(--bad) 12%, transparent);
}

.damage button { flex: none }
