dialog.booth { width: min(46rem, 100vw - 2rem); max-width: none; }
.booth p { margin-block: 0; }
.booth [role="timer"] { font-variant-numeric: tabular-nums; }
.booth [role="timer"] strong { font-size: 1.4rem; }

/* A long script scrolls by itself, so the time and the buttons stay in view. */
.booth .prompt {
  max-height: 60dvh;
  overflow-y: auto;
  font-family: var(--font-heading);
  font-size: 1.45rem;
  line-height: 1.45;
  overflow-wrap: anywhere;
  white-space: pre-wrap;
}
