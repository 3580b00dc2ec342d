.scale + .scale { margin-top: 6px; padding-top: 16px; border-top: 1px solid var(--border); }
.key { padding: 9px 12px; border-radius: var(--radius); background: var(--muted); }
b { font-weight: 600; }
