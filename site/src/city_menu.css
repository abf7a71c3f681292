.earlier-city { display: grid; grid-template-columns: minmax(0, 1fr) auto; max-width: 20rem; }
.earlier-city > :global(*) { height: auto; padding-block: 0.25rem; }
.earlier-city span { min-width: 0; white-space: normal; }
.earlier-city small { display: block; overflow-wrap: anywhere; }

.earlier-city .skyline {
  flex: none;
  width: 5rem;
  height: 3.75rem;
  border-radius: 0.25rem;
  background: var(--cover);
  fill: var(--paper);
  stroke: var(--paper-shade);
  stroke-width: 1.5;
}
