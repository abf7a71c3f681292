@import "stet/look";

@palette { color: #b4502c; gray: warm }

:root {
  --font-heading: "Iowan Old Style", "Palatino Linotype", Palatino, Georgia, serif;
  --shadow: #1d1a33;
  --table: light-dark(#a9b8c2, #171b21);
  --table-lit: light-dark(#dbe2e4, #4a5560);
}

/* The sheet, its color in shade, the card that shows through its cuts, and the selected building. */
.paper-midnight { --paper: #fffcf2; --paper-shade: #ab9877; --cover: #1b2a52; --picked: #ffe3a8; }
.paper-lamplight { --paper: #46608f; --paper-shade: #060a1c; --cover: #ffc861; --picked: #7594cf; }
.paper-terracotta { --paper: #ffefd2; --paper-shade: #b98252; --cover: #9c3a1e; --picked: #ffd083; }
.paper-pine { --paper: #ffffff; --paper-shade: #7f9aa6; --cover: #17483a; --picked: #ffedb8; }
.paper-berry { --paper: #ffeeea; --paper-shade: #bd7d85; --cover: #6b1a40; --picked: #ffdca8; }

h2 { margin: 0; font: 600 1.4rem var(--font-heading); }

.studio { display: grid; grid-template: auto minmax(0, 1fr) / minmax(0, 1fr) 24rem; height: 100dvh; }

.stage {
  position: relative;
  display: flex;
  flex-direction: column;
  padding: 0.75rem 1.25rem;
  background: radial-gradient(ellipse at 50% 40%, var(--table-lit), var(--table) 80%);
}

.hint { position: absolute; top: 1.3rem; right: 1.25rem; margin: 0; font-size: 0.82rem; }
.stage:has(.preview:focus-visible) .for-pointer,
.stage:not(:has(.preview:focus-visible)) .for-keys { display: none; }
.picture { flex: 1; min-height: 0; margin: 0; padding: 0.25rem 0; }

.stage [role="tablist"] {
  flex: none;
  align-self: start;
  padding-inline: 1rem;
  border: 0;
  border-radius: var(--radius);
  background: var(--background);
  box-shadow: none;
}

/* A drawing, with a leaflet beside it that explains it. */
.workbench { display: grid; grid-template: minmax(0, 1fr) / minmax(0, 1fr) 18.5rem; gap: 1.25rem; height: 100%; }

.leaflet {
  display: flex;
  flex-direction: column;
  align-self: center;
  gap: 0.6rem;
  max-height: 100%;
  padding: 1.1rem;
  overflow-y: auto;
  border-radius: var(--radius);
  background: var(--background);
  font-size: 0.85rem;
}

.leaflet > * { flex: none; }
.leaflet :is(p, li) { margin: 0; }
.leaflet :is(th, td) { height: auto; padding: 0.3rem; }

@media screen and (max-width: 70rem) {
  .hint { position: static; margin-top: 0.3rem; font-size: 0.72rem; text-align: center; }
  .workbench { grid-template: minmax(24rem, 1fr) auto / minmax(0, 1fr); overflow-y: auto; }
  .leaflet { max-height: none; overflow: visible; }
}

/* On a phone, the card stays in view while the dials scroll beneath it. */
@media screen and (max-width: 50rem) {
  .studio { display: block; height: auto; }
  .stage { padding: 0.5rem 0.75rem; }
  .stage [role="tablist"] { align-self: center; }
  .picture:has(table) { order: 1; }
  .picture:has(table) + * { margin-top: 0.5rem; }
  .picture:has(.preview) { flex: none; height: max(12rem, 32dvh); }

  @media (min-height: 36rem) {
    .stage:has(.preview) { position: sticky; top: 0; z-index: 1; }
  }
}

@page { size: portrait; margin: 6mm; }

@media print {
  html, body { background: white; }
  .studio { display: block; height: auto; }
  .studio > :not(.printout) { display: none !important; }
}
