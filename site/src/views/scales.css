.scale + .scale { margin-top: 6px; padding-top: 16px; border-top: 1px solid var(--border); }
.key { padding: 9px 12px; border-radius: var(--radius); background: var(--muted); }
b { font-weight: 600; }
.whole-octave { --gap: 6px; }
.whole-octave span { flex-basis: 100%; font-size: 0.87rem; font-weight: 500; }
