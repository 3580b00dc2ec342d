#checks { outline: none; }
.score { display: grid; gap: 4px; }
progress { width: 100%; }
ul { display: grid; gap: 8px; margin: 0; padding: 0; list-style: none; }

ul > li {
  display: grid;
  gap: 3px;
  margin: 0;
  padding: 9px 12px;
  border-left: 4px solid var(--flag);
  border-radius: 4px var(--radius) var(--radius) 4px;
  background: color-mix(in srgb, var(--flag) 9%, transparent);
}

h4 { margin: 0; font-family: inherit; font-size: 1rem; letter-spacing: 0; text-wrap: wrap; }
.detail { margin: 0 0 3px; font-size: 0.9rem; }
.remedy { border: 1px solid var(--input); background: var(--card); }
details { margin: 0 0 3px; padding: 0; border: 0; font-size: 0.9rem; }
summary { padding-block: 2px; }
ol { max-height: 15rem; margin: 4px 0 0; padding-inline-start: 2.6em; overflow-y: auto; }
ol > li { margin: 0; }
