.waveform { flex: 1 1 0; min-height: 0; margin-block: 2px 3px; fill: #9a5b13; }
