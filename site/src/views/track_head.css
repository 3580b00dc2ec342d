.track-head {
  display: grid;
  grid-template-columns: minmax(0, 1fr);
  align-content: center;
  gap: 2px;
  height: var(--lane-height);
  padding-inline: 14px 8px;
  border-top: 1px solid var(--deck-line);
  font-size: 0.85rem;
}

.top { display: flex; align-items: center; }
b { flex: 1; font-weight: 600; white-space: nowrap; }
small { color: var(--deck-muted); }

select {
  min-height: 30px;
  padding-block: 0;
  border-color: var(--deck-line);
  background-color: var(--deck-raised);
  font-size: inherit;
}

@media (width < 700px) {
  .track-head { padding-inline: 6px; }

  /* The look draws the arrow in two halves, so it keeps its own place, and the room for it. */
  select { padding-inline-start: 6px; }
  .top { flex-wrap: wrap; }
  b { flex-basis: 100%; }
}
