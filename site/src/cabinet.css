.cabinet {
  --rivet: radial-gradient(circle, var(--brass) 0 2px, #4d3c1b 3px, transparent 4.5px);
  display: grid;
  grid-template-columns: minmax(0, 1fr) minmax(0, 1.4fr) minmax(0, 1.1fr);
  gap: 1rem;
  align-items: center;
  padding: 1.1rem 1.5rem 0.9rem;
  border: 1px solid var(--brass-dim);
  border-radius: 20px;
  background:
    var(--rivet) left 8px top 8px / 14px 14px no-repeat,
    var(--rivet) right 8px top 8px / 14px 14px no-repeat,
    var(--rivet) left 8px bottom 8px / 14px 14px no-repeat,
    var(--rivet) right 8px bottom 8px / 14px 14px no-repeat,
    linear-gradient(#1d293d, #121a28);
  box-shadow: inset 0 0 0 4px #0b111b, inset 0 0 0 5px #4d3f22, 0 14px 30px #0007;
}

.slot, .middle, .outcome {
  display: grid;
  grid-template-columns: minmax(0, 1fr);
  gap: 0.6rem;
  text-align: center;
}

.outcome { gap: 0.45rem }

input {
  width: 100%;
  height: 4.3rem;
  padding: 0 0 0 0.25em;
  border: 2px solid var(--brass-dim);
  border-radius: 10px;
  background: linear-gradient(#a99d80, var(--cream) 30% 70%, #a99d80);
  box-shadow: inset 0 2px 8px #0009;
  color: #1b1609;
  caret-color: #1b1609;
  font: 700 2.5rem var(--font-digits);
  letter-spacing: 0.25em;
  text-align: center;
}

input::placeholder { color: #7a6f55 }

.buttons {
  display: grid;
  grid-template-columns: 1fr auto;
  gap: 0.4rem;
}

.buttons button { padding-inline: 0.6rem }

#slot-hint {
  color: var(--muted-foreground);
  font-size: 0.85rem;
}

#slot-hint.refused { color: var(--bad) }

.porthole {
  display: grid;
  align-items: center;
  width: min(100%, 13rem);
  aspect-ratio: 1;
  margin-inline: auto;
  border: 3px solid var(--brass-dim);
  border-radius: 50%;
  background: radial-gradient(circle at 35% 25%, #16233a, var(--well) 70%);
  box-shadow: 0 0 0 1px var(--brass), inset 0 4px 14px #000;
}

.porthole p {
  padding: 2rem;
  color: var(--muted-foreground);
  font: italic 1.1rem var(--font-heading);
}

.arrival { animation: arrive 0.8s cubic-bezier(0.2, 0.7, 0.2, 1) }

.verdict { min-height: 2.6em; line-height: 1.3; text-wrap: balance }
.verdict b { color: var(--cream) }

@keyframes arrive {
  from { opacity: 0; rotate: -120deg; scale: 0.4 }
}

@container (max-width: 46rem) {
  input { height: 3.4rem; font-size: 1.9rem }
  .caption { letter-spacing: 0.03em }
  .buttons { grid-template-columns: 1fr }
}

@container (max-width: 35rem) {
  .cabinet {
    grid-template-columns: repeat(2, minmax(0, 1fr));
    gap: 0.9rem;
    padding: 1.2rem 1.1rem;
  }

  .middle { grid-area: 1 / 1 / 2 / 3 }
  .middle :global(svg) { max-height: 6.5rem }
}
