.years { max-height: 17rem; font-size: 0.87rem; font-variant-numeric: tabular-nums; }
.years :global(:is(td, th)) { height: 30px; padding: 0 3px; vertical-align: middle; }
.short { max-height: 94px; }
.years :global(th) { padding-inline: 8px; }
b { padding-inline: 5px; }
i { color: var(--muted-foreground); }

.figure { display: block; padding: 3px 5px; border-radius: 5px; transition: background-color 0.6s; }
.remarked { text-decoration: underline dotted; text-underline-offset: 3px; }
.lit { background: var(--hue); color: var(--deck); transition: none; }
.lit i { color: inherit; }

/* The months share any spare room evenly. */
.years :global(:is(col, th):not(:first-child)) { width: auto !important; }

/* The cell cursor would look like a lit month, so it shows only while it's in use. */
.years:not(:focus-within) :global(td) { outline: none; }
