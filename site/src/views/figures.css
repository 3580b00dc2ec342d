section { display: grid; grid-template-columns: minmax(0, 1fr); align-content: start; gap: 12px; outline: none; }
.row { --gap: 6px; }
h2 { margin-right: 10px; font-size: 1.25rem; }
.muted { font-size: 0.87rem; }

.chip-button { min-height: 30px; padding-block: 0; border-radius: 99px; background: none; box-shadow: none; }
.chip-button::before { content: ""; width: 10px; height: 10px; border-radius: 50%; background: var(--hue); }
.chip-button[aria-pressed="true"] { border-color: var(--hue); background: color-mix(in srgb, var(--hue) 22%, transparent); }

.series { display: grid; grid-template-columns: minmax(0, 1fr); gap: 6px; }

input { width: auto; min-height: 30px; padding: 0 8px; border-color: transparent; background: none; box-shadow: none; }
input:hover { border-color: var(--input); }
.name { max-width: 100%; border-left: 4px solid var(--hue); border-radius: 2px; font-weight: 600; field-sizing: content; }
.source { flex: 1 1 10rem; color: var(--muted-foreground); }
