.tracks {
  --ruler-height: 34px;
  --narration-height: 64px;
  --lane-height: 112px;
  display: grid;
  grid-template-columns: auto minmax(0, 1fr);
  border-top: 1px solid var(--deck-line);
}

.heads { width: 9.5rem; border-right: 1px solid var(--deck-line); }

.head {
  display: grid;
  align-content: center;
  gap: 4px;
  padding-inline: 14px 8px;
  font-size: 0.8rem;
  font-weight: 600;
}

.head, .lane { height: var(--lane-height); border-top: 1px solid var(--deck-line); }
.narration-head, .narration-lane { height: var(--narration-height); }
.ruler-head, .ruler { height: var(--ruler-height); border-top: 0; }

.scroller { overflow: auto hidden; }
.sheet { position: relative; min-width: 760px; overflow: hidden; user-select: none; }
.lane, .ruler { position: relative; }
.ruler { background: var(--deck-raised); }

.ruler span {
  position: absolute;
  bottom: 0;
  padding: 0 5px 7px;
  border-left: 1px solid var(--deck-muted);
  color: var(--deck-muted);
  font-size: 0.7rem;
  line-height: 1;
}
