.workbench { display: grid; grid-template: minmax(0, 1fr) / minmax(0, 1fr) 18.5rem; gap: 1.25rem; height: 100%; }
.proof { min-height: 0; margin-top: 0.4rem; border: 0.75rem solid white; border-radius: var(--radius); background: white; }

path { fill: none; stroke-width: 0.25; }
.proof path { stroke-width: 0.4; }
.omitted { fill: #f6e3c8; }
.ruler { stroke: #777; }
.key { font: 3px var(--font-sans); fill: #1a1a1a; }
.greeting { font-family: var(--font-heading); font-style: italic; text-anchor: middle; fill: #1a1a1a; }

.instructions {
  display: grid;
  align-self: center;
  gap: 0.6rem;
  max-height: 100%;
  padding: 1.1rem;
  overflow-y: auto;
  border-radius: var(--radius);
  background: var(--background);
  font-size: 0.85rem;
}

h2 { margin: 0; font: 600 1.4rem var(--font-heading); }
p, li { margin: 0; }
.tally { color: var(--muted-foreground); font-size: 0.75rem; }
ol { display: grid; gap: 0.5rem; margin: 0; padding-left: 1.1rem; }
.sample { display: inline; width: 2.6rem; margin-right: 0.35rem; border-radius: 2px; background: white; vertical-align: middle; }
.sample path { stroke-width: 0.55; }

.printout { display: none; }

@media print {
  .printout { display: block; }
  .printout svg { display: block; max-width: none; margin-inline: auto; }
}
