.workbench { --tint: #6fdca8; }

.proof { min-height: 0; margin-top: 0.4rem; border: 0.75rem solid white; border-radius: var(--radius); background: white; }

/* The zoom buttons go in a margin below the frame, where they can't cover the sheet. */
.proof { padding-bottom: 2.5rem; }
.proof :global(.zoomable-buttons) { inset: calc(100% + 0.5rem) 0 auto auto; }

path { fill: none; stroke-width: 0.25; }
.proof path { stroke-width: 0.4; }
.omitted { fill: #f6e3c8; }
.tint { fill: var(--tint); }
.ruler { stroke: #777; }
.key { font: 3px var(--font-sans); fill: #1a1a1a; }
.greeting { fill: #1a1a1a; }

.tally { color: var(--muted-foreground); font-size: 0.75rem; }
.tint-notice { display: grid; justify-items: start; gap: 0.4rem; padding-left: 0.6rem; border-left: 0.5rem solid var(--tint); }
.leaflet:focus { outline: none; }
ol { display: grid; gap: 0.5rem; margin: 0; padding-left: 1.1rem; }
.sample { display: inline; width: 2.6rem; margin-right: 0.35rem; border-radius: 2px; background: white; vertical-align: middle; }
.sample path { stroke-width: 0.55; }

.printout { display: none; }

@media print {
  .printout { display: block; }
  .printout svg { display: block; max-width: none; margin-inline: auto; }
}
