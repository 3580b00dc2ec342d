.toolbar {
  display: flex;
  flex-wrap: wrap;
  align-items: center;
  gap: 2px 4px;
  padding: 4px 10px 4px 14px;
  border-top: 1px solid var(--deck-line);
  background: var(--deck-raised);
}

span { width: 8.5rem; color: var(--deck-muted); font-size: 0.8rem; }
.end { margin-left: auto; }
div { display: flex; }
button:enabled { color: inherit; }

@media (width < 700px) {
  span { display: none; }
}
