.preview {
  display: block;
  width: 100%;
  height: 100%;
  cursor: grab;
  touch-action: none;
  user-select: none;
}

.preview:focus:not(:focus-visible) { outline: none; }

.built { cursor: move; }

.paper { fill: color-mix(in oklab, var(--paper) var(--light), var(--paper-shade)); }
.selected .paper { fill: color-mix(in oklab, var(--picked) var(--light), var(--paper-shade)); }
.shadows { fill: var(--shadow); fill-opacity: 0.24; }
.edges { fill: none; stroke: var(--paper-shade); stroke-width: 0.25; }
.cover { fill: var(--cover); }
.cover.ground { fill: color-mix(in oklab, var(--cover) 88%, black); filter: drop-shadow(-2px -4px 3px #0006); }

.greeting { fill: var(--cover); }
