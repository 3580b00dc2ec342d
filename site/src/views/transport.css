.transport { display: flex; align-items: center; gap: 8px 28px; padding: 12px 18px 12px 10px; }
.controls { display: flex; flex: none; align-items: center; gap: 8px; }

.play {
  width: 54px;
  height: 54px;
  padding: 0;
  border: 0;
  border-radius: 50%;
  background: var(--sun);
  color: var(--deck);
}

.play:hover { background: #ffe090; }
.play :global(svg) { width: 22px; height: 22px; fill: currentColor; }

.time { display: grid; width: 5rem; margin-left: 6px; font-variant-numeric: tabular-nums; line-height: 1.25; }
.time strong { font-size: 1.3rem; }
.time span, .quiet, .reading > span, .pitch { color: var(--deck-muted); }

/* The readout keeps one height, so that the ruler never moves under a pointer that's scrubbing. */
.readout { display: flex; flex: 1; align-items: center; gap: 28px; min-width: 0; height: 62px; overflow: auto hidden; }

.reading { flex: none; min-width: 15rem; padding-left: 14px; border-left: 3px solid var(--hue); line-height: 1.2; }
.reading p { display: flex; align-items: baseline; gap: 10px; white-space: nowrap; }
.amount { color: var(--hue); font-size: 2.1rem; font-variant-numeric: tabular-nums; letter-spacing: -0.02em; }
.reading em, q { font-family: var(--font-heading); font-size: 1.1rem; font-style: italic; }

.words { --hue: #f3e9d2; display: grid; flex: 1; }
q { display: -webkit-box; overflow: hidden; -webkit-box-orient: vertical; -webkit-line-clamp: 2; }

.options { flex: none; }
.options [role="alert"] { color: var(--sun); }

@media (width < 900px) {
  .transport { flex-wrap: wrap; justify-content: space-between; column-gap: 8px; }
  .readout { flex-basis: 100%; order: 1; padding-left: 6px; }
}
