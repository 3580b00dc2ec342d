.block {
  position: absolute;
  inset-block: 5px;
  display: flex;
  flex-direction: column;
  align-items: stretch;
  gap: 0;
  min-width: 4px;
  overflow: hidden;
  padding: 0;
  border-radius: 7px;
  background: color-mix(in srgb, var(--hue) 13%, var(--deck));
  box-shadow: inset 0 0 0 1px color-mix(in srgb, var(--hue) 45%, transparent);
  font-size: 0.75rem;
  line-height: 1.25;
  text-align: left;
  cursor: grab;
}

/* A finger scrolls the timeline, until a passage has been chosen. */
.block[aria-pressed="true"] { outline: 2px solid white; outline-offset: 1px; touch-action: none; }
.block:focus-visible { outline: 2px solid var(--sun); outline-offset: 1px; }

.handle { position: absolute; inset: 0 0 0 auto; width: min(14px, 40%); cursor: col-resize; }

.handle::after {
  content: "";
  position: absolute;
  inset: calc(50% - 13px) 2px auto auto;
  width: 4px;
  height: 26px;
  border-radius: 2px;
  background: currentColor;
  opacity: 0;
}

.block:is(:hover, [aria-pressed="true"]) .handle::after { opacity: 0.85; }

.block-head { display: flex; flex: none; align-items: baseline; }

/* In a narrow clip, its word gives way before the title does, and its arrow never does. */
.octave {
  display: flex;
  flex: 0 1000 auto;
  flex-wrap: wrap;
  align-self: end;
  align-items: center;
  min-width: 16px;
  height: 16px;
  margin-inline: -3px 4px;
  overflow: hidden;
  color: var(--hue);
  font-size: 0.7rem;
}

.octave :global(svg) {
  width: 16px;
  height: 16px;
  padding: 2px;
  border-radius: 4px;
  background: var(--hue);
  color: var(--deck);
  stroke-width: 3;
}

.octave span { padding-inline-start: 3px; }

.block-title {
  overflow: hidden;
  padding: 4px 7px 1px;
  color: var(--hue);
  font-weight: 600;
  text-overflow: ellipsis;
  white-space: nowrap;
}

.reference .block-title { white-space: normal; }

.spoken {
  background: #f3e9d2;
  box-shadow: none;
  color: #3b3322;
}

.script {
  display: -webkit-box;
  overflow: hidden;
  margin: auto 7px;
  font-family: var(--font-heading);
  font-size: 0.8rem;
  font-style: italic;
  -webkit-box-orient: vertical;
  -webkit-line-clamp: 3;
}

/* With a take, the script gives up all but one line to the waveform. */
.recorded .script { flex: none; margin-block: 3px 0; -webkit-line-clamp: 1; }
