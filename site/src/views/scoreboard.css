.scoreboard {
  display: grid;
  grid-template-columns: 1fr auto 1fr;
  align-items: center;
  gap: 0.5rem 1.5rem;
  padding: 0.55rem 1.25rem;
  border-radius: 12px;
  /* The stripes of a mown pitch, under floodlights. */
  background:
    radial-gradient(60% 160% at 50% 0, #ffffff1c, #00000040),
    repeating-linear-gradient(100deg, #17482f 0 64px, #1b5236 64px 128px);
}

dl { display: flex; gap: 2rem; margin: 0 }
dt, small { color: #b9dcc5; font-size: 0.72rem; letter-spacing: 0.08em; text-transform: uppercase }
dd { margin: 0; font: 700 1.35rem/1.2 var(--font-heading); font-variant-numeric: tabular-nums; white-space: nowrap }
.rushing dt, .rushing dd { color: var(--lamp) }
.takings { justify-content: end; text-align: end }

.fixture { display: grid; grid-template-columns: 1fr auto 1fr; align-items: center; gap: 0.1rem 0.9rem }
.fixture small { grid-column: 1 / -1; text-align: center }
.team { font: 700 1.15rem/1.1 var(--font-heading); letter-spacing: 0.04em; text-transform: uppercase }
.home { text-align: end }

.fixture b {
  padding: 0.1rem 0.7rem;
  border-radius: 6px;
  background: #0a0f0c;
  color: var(--lamp);
  font: 700 1.5rem/1.25 var(--font-ticket);
  text-shadow: 0 0 10px #ffc24b90;
}

@media (max-width: 56rem) {
  .scoreboard { grid-template-columns: 1fr auto; padding-inline: 0.9rem }
  .fixture { grid-area: 1 / 1 / 2 / -1 }
  .team { font-size: 0.95rem }
  dl { gap: 1.25rem }
  dd { font-size: 1.1rem }
}
