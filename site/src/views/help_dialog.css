.help { width: min(44rem, 100% - 1.5rem); max-width: none; }
.stack { --gap: 12px; }
.columns { --gap: 32px; --column-width: 15rem; }
.columns h3 { margin-bottom: 8px; }
h2 { font-size: 1.6rem; }
h3 { font-size: 1.15rem; }
li + li { margin-top: 6px; }
