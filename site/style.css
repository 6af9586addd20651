@import "stet/look";

@palette { color: #e5b75c; gray: cool }

/* The page is always dark, since the map is drawn in light on a night sky. */
:root.dark {
  color-scheme: dark;
  --night: #0b111b;
  --panel: #131c2a;
  --well: #070b12;
  --line: #27344a;
  --brass: #e5b75c;
  --brass-dim: #8a6d36;
  --cream: #f3ead6;
  --good: #7ddc9a;
  --bad: #ff9b8f;
  --background: var(--night);
  --card: var(--panel);
  --popover: #1a2536;
  --muted: #182335;
  --secondary: #24324a;
  --accent: #2e3f5c;
  --border: var(--line);
  --muted-foreground: #a3b0c4;
  --font-heading: "Iowan Old Style", "Palatino Linotype", Palatino, Georgia, "Liberation Serif", serif;
  --font-digits: ui-monospace, "SF Mono", Menlo, Consolas, "DejaVu Sans Mono", monospace;
  --font-size: 15px;
  --radius: 8px;
}

body {
  min-height: 100dvh;
  background: radial-gradient(90rem 40rem at 50% -12rem, #1a2740, transparent) no-repeat, var(--night);
}

h1, h2 {
  margin: 0;
  color: var(--cream);
  font-family: var(--font-heading);
  font-weight: 600;
  letter-spacing: 0;
}

h2 { font-size: 1.3rem }
p { margin: 0 }

button.primary:not(:disabled), .button.primary {
  background: var(--brass);
  color: #201604;
}

button.primary:not(:disabled):hover, .button.primary:hover { background: #f3cc7c }

.page, main {
  display: grid;
  grid-template-columns: minmax(0, 1fr);
  gap: 1.25rem;
}

.page {
  max-width: 82rem;
  margin-inline: auto;
  padding: 1.25rem clamp(0.75rem, 2.5vw, 2rem) 3rem;
}

.panel {
  display: grid;
  grid-template-columns: minmax(0, 1fr);
  gap: 0.8rem;
  align-content: start;
  padding: clamp(0.75rem, 2vw, 1.1rem);
  border: 1px solid var(--line);
  border-radius: 14px;
  background: var(--panel);
}

.panel > header {
  display: flex;
  flex-wrap: wrap;
  gap: 0.25rem 1rem;
  align-items: baseline;
  justify-content: space-between;
}

.digits { font-family: var(--font-digits) }

.good { color: var(--good) }
.bad { color: var(--bad) }

.caption {
  color: var(--muted-foreground);
  font-size: 0.75rem;
  font-weight: 600;
  letter-spacing: 0.1em;
  text-transform: uppercase;
}

/* A loop keeps one color and one letter everywhere that it's shown. */
.loop-0 { --loop: #5fd4c4 }
.loop-1 { --loop: #ffb45e }
.loop-2 { --loop: #b9a0ff }
.loop-3 { --loop: #ff8fb1 }
.loop-4 { --loop: #6db8ff }
.loop-5 { --loop: #c5e26a }
.loop-6 { --loop: #ff8266 }
.loop-7 { --loop: #e8e2d0 }

@media (prefers-reduced-motion: reduce) {
  *, ::before, ::after {
    animation: none !important;
    transition: none !important;
  }
}
