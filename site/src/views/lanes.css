.lanes { outline: none; }
.lane { position: relative; height: var(--lane-height); border-top: 1px solid var(--deck-line); }
.narration-lane { height: var(--narration-height); }
.is-muted > :global(*) { opacity: 0.4; }
