.ruler {
  position: relative;
  height: var(--ruler-height);
  background: var(--deck-raised);
  cursor: ew-resize;
  touch-action: none;
}

.ruler:hover { background: var(--deck-line); }
.ruler:focus-visible { outline: 2px solid var(--sun); outline-offset: -2px; }

span {
  position: absolute;
  bottom: 0;
  padding: 0 5px 7px;
  border-left: 1px solid var(--deck-muted);
  color: var(--deck-muted);
  font-size: 0.75rem;
  line-height: 1;
}
