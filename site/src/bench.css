.heading { flex: 1 }

.tray {
  display: grid;
  grid-template-columns: repeat(2, minmax(0, 1fr));
  gap: 0.4rem;
}

.tile {
  display: flex;
  gap: 0.4rem;
  align-items: center;
  justify-content: space-between;
  min-height: 2.4rem;
  padding: 0.25rem 0.65rem;
  border: 1px solid #3a4a66;
  border-radius: 8px;
  background: #1d293d;
  box-shadow: 0 2px 0 #070b12;
  color: var(--cream);
  font-weight: 500;
  line-height: 1.15;
  text-align: start;
}

.tile:hover { border-color: var(--brass) }
.tile small { color: var(--muted-foreground) }

.tile[aria-pressed="true"] {
  border-color: var(--brass-dim);
  background: #2b2617;
  box-shadow: none;
  color: var(--brass);
}

.counts {
  display: flex;
  flex-wrap: wrap;
  gap: 0 1rem;
  justify-content: space-between;
  color: var(--cream);
}

.working {
  display: grid;
  grid-template-columns: minmax(0, 1fr);
  gap: 0.4rem;
  padding: 0.6rem;
  border-radius: 10px;
  background: var(--well);
}

.sample {
  display: flex;
  align-items: center;
  justify-content: space-between;
  max-width: none;
  padding-inline-start: 0.4rem;
  color: var(--muted-foreground);
}

.sample input {
  width: 4.6rem;
  padding-inline: 0;
  color: var(--cream);
  font-size: 1.15rem;
  text-align: center;
}

.blank {
  padding: 1rem;
  border: 1px dashed var(--line);
  border-radius: 8px;
  color: var(--muted-foreground);
  text-align: center;
}

.step {
  display: flex;
  flex: 1;
  gap: 0.2rem;
  align-items: center;
  min-width: 0;
}

.step > div {
  display: grid;
  flex: 1;
  line-height: 1.25;
}

.step b { color: var(--cream); font-weight: 600 }
.step small, .step button { color: var(--muted-foreground) }

.value {
  width: 3.4rem;
  color: var(--brass);
  font-size: 1.15rem;
  text-align: center;
}

.comparison {
  padding: 0.1rem 0.4rem;
  color: var(--muted-foreground);
}
