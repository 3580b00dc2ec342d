.roll { position: relative; flex: 1; min-height: 0; }
.roll svg { position: absolute; width: 100%; height: calc(100% - 16px); overflow: visible; }
.stems { fill: var(--hue); opacity: 0.2; }
.tones { fill: var(--hue); }
.glow { position: absolute; inset-block: 0 16px; background: white; opacity: 0.3; will-change: transform; }

.flags { stroke: var(--flag); stroke-linecap: round; stroke-width: 6; vector-effect: non-scaling-stroke; }

.hisses {
  stroke: #dbe7ee;
  stroke-dasharray: 1 3;
  stroke-width: 4;
  vector-effect: non-scaling-stroke;
}

.year {
  position: absolute;
  bottom: 0;
  padding: 0 4px 2px;
  color: var(--deck-muted);
  font-size: 0.65rem;
}

.ticked { border-left: 2px solid var(--deck-muted); }
