.masthead { display: flex; flex-wrap: wrap; align-items: center; gap: 6px 16px; }
.masthead .row { --gap: 6px; }

h1 { margin: 0; display: flex; align-items: center; gap: 10px; font-size: 1.5rem; letter-spacing: -0.01em; }
h1 :global(svg) { width: 26px; height: 26px; color: var(--primary-text); }

.title {
  flex: 1 1 14rem;
  width: auto;
  border-color: transparent;
  background: none;
  box-shadow: none;
  font-family: var(--font-heading);
  font-size: 1.2rem;
  font-style: italic;
}

.title:hover { border-color: var(--input); }
