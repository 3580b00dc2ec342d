.paste { width: min(54rem, 100% - 1.5rem); max-width: none; }

textarea {
  width: 100%;
  height: 11rem;
  font-family: ui-monospace, "Liberation Mono", monospace;
  white-space: pre;
  field-sizing: fixed;
}

[role="status"]:empty { position: absolute; }
