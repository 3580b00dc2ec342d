@import "stet/look";

@palette { color: #0b7a75; gray: cool }

:root {
  --font-heading: "Iowan Old Style", "Palatino Linotype", Georgia, "Liberation Serif", serif;
  --font-size: 14px;

  /* The timeline is dark in both themes, so that its notes can glow. */
  --deck: #0c2230;
  --deck-raised: #143143;
  --deck-line: #22465b;
  --deck-muted: #9db6c5;
  --sun: #ffd25e;
  --flag: #ff5d6c;
}

:root, body { background: light-dark(#f7f3ea, #07141c); }

.studio {
  display: grid;
  grid-template-columns: minmax(0, 1fr);
  gap: 14px;
  max-width: 110rem;
  margin-inline: auto;
  padding: 12px 20px 20px;
}

.deck {
  overflow: hidden;
  border-radius: 14px;
  background: var(--deck);
  color: #eef5f8;
}

.desk {
  display: grid;
  grid-template-columns: minmax(0, 1fr) minmax(26rem, 32%);
  align-items: start;
  gap: 14px;
}

.panel {
  padding: 14px 18px 18px;
  border: 1px solid var(--border);
  border-radius: 14px;
  background: var(--card);
}

@media (width < 1000px) {
  .studio { padding-inline: 10px; }
  .desk { grid-template-columns: minmax(0, 1fr); }
}

.sidebar { display: grid; grid-template-columns: minmax(0, 1fr); gap: 14px; padding-top: 6px; }
.sidebar [role="tabpanel"] { margin: 0; padding: 0; }
.sidebar .stack { --gap: 12px; }
.sidebar .row { --gap: 6px; }
.sidebar h3 { margin: 0; font-size: 1.15rem; letter-spacing: 0; }

/* A row of fields that share its width. */
.fields { display: flex; flex-wrap: wrap; align-items: end; gap: 10px; }
.fields > * { flex: 1 1 7.2rem; min-width: 0; }
.fields > .broad { flex: 1.6 1 10rem; }
.fields > input { flex-basis: 5.5rem; }
.fields label { font-size: 0.87rem; }
