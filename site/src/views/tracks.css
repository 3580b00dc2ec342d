.tracks {
  --ruler-height: 34px;
  --narration-height: 64px;
  --lane-height: 108px;
  display: grid;
  grid-template-columns: auto minmax(0, 1fr);
  border-top: 1px solid var(--deck-line);
}

.heads { width: 9.5rem; border-right: 1px solid var(--deck-line); }

.head {
  display: grid;
  align-content: center;
  gap: 4px;
  padding-inline: 14px 8px;
  font-size: 0.8rem;
  font-weight: 600;
}

.head { height: var(--lane-height); border-top: 1px solid var(--deck-line); }
.narration-head { height: var(--narration-height); }
.ruler-head { height: var(--ruler-height); border-top: 0; color: var(--deck-muted); font-weight: 400; }

.scroller { overflow: auto hidden; }
.sheet { position: relative; min-width: 760px; overflow: hidden; user-select: none; }

.playhead {
  position: absolute;
  inset-block: 0;
  width: 2px;
  background: var(--sun);
  box-shadow: 0 0 10px var(--sun);
  pointer-events: none;
}

.playhead::before {
  content: "";
  position: absolute;
  left: -6px;
  width: 14px;
  height: 14px;
  background: var(--sun);
  clip-path: polygon(0 0, 100% 0, 100% 50%, 50% 100%, 0 50%);
}
