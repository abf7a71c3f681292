.dial { display: grid; align-content: start; justify-items: center; line-height: 1.25; }
.dial.idle { opacity: 0.4; }
.face { position: relative; width: min(100%, 6.25rem); border-radius: var(--radius); }
.face:has(:focus-visible) { outline: 2px solid var(--ring); outline-offset: 2px; }

.slider { position: absolute; inset: 0; width: 100%; height: 100%; margin: 0; opacity: 0; touch-action: pan-y; }
.slider:enabled { cursor: ew-resize; }

svg { display: block; }
.tick { stroke: var(--input); stroke-width: 2.2; stroke-linecap: round; opacity: 0.45; }
.tick.passed { stroke: var(--primary-text); opacity: 1; }
.needle, circle { fill: var(--foreground); }
.slider:enabled:hover + svg .needle { fill: var(--primary-text); }

strong { margin-top: 0.15rem; font-variant-numeric: tabular-nums; }
span { color: var(--muted-foreground); font-size: 0.8rem; }
