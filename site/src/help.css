.help { width: min(40rem, 100% - 1.5rem); max-width: none }

.rules, ol, dl {
  display: grid;
  gap: 0.7rem;
  margin: 0;
}

ol { gap: 0.4rem; padding-inline-start: 1.3rem }
li { margin: 0 }
b, dt { color: var(--brass); font-weight: 600 }
h3 { margin: 0.3rem 0 0; font-family: var(--font-heading) }

dl { grid-template-columns: auto 1fr; gap: 0.3rem 1rem; align-items: baseline }
dl div { display: contents }
dd { margin: 0 }
