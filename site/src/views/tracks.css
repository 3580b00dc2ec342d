.tracks {
  --ruler-height: 34px;
  --narration-height: 64px;
  --lane-height: 108px;
  display: grid;
  grid-template-columns: auto minmax(0, 1fr);
  border-top: 1px solid var(--deck-line);
}

.heads { width: 9.5rem; border-right: 1px solid var(--deck-line); }

.ruler-head, .narration-head { display: grid; align-content: center; padding-left: 14px; }
.ruler-head { height: var(--ruler-height); background: var(--deck-raised); color: var(--deck-muted); font-size: 0.8rem; }
.narration-head { height: var(--narration-height); border-top: 1px solid var(--deck-line); font-size: 0.85rem; font-weight: 600; }

#scroller { overflow: auto hidden; scrollbar-color: var(--deck-muted) var(--deck); }
.sheet { position: relative; width: calc(max(100%, 760px) * var(--zoom)); overflow: clip; user-select: none; }

.playhead {
  position: absolute;
  inset-block: 0;
  width: 2px;
  background: var(--sun);
  box-shadow: 0 0 10px var(--sun);
  pointer-events: none;

  /* On a layer of its own, it moves without the clips being painted again. */
  will-change: transform;
}

.playhead::before {
  content: "";
  position: absolute;
  left: -6px;
  width: 14px;
  height: 14px;
  background: var(--sun);
  clip-path: polygon(0 0, 100% 0, 100% 50%, 50% 100%, 0 50%);
}

@media (width < 700px) {
  .heads { width: 7.2rem; }
  .ruler-head, .narration-head { padding-left: 6px; }
}
