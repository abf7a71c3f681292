aside { padding: 0.25rem 1.25rem 1rem; overflow-y: auto; }
.settings { display: flex; flex-direction: column; gap: 0.75rem; margin: 0; padding: 0.75rem 0 0; }

.catalog { display: grid; grid-template-columns: repeat(4, 1fr); gap: 0.5rem; }
.catalog button { flex-direction: column; gap: 0.2rem; height: auto; padding: 0.5rem 0; font-size: 0.8rem; }
.catalog svg { width: 2rem; height: 2rem; fill: var(--primary-text); fill-rule: evenodd; }

.picker { display: flex; flex-wrap: wrap; gap: 0.3rem; }
.picker button { border-radius: 1rem; }
.picker [aria-pressed="true"] { background: var(--foreground); color: var(--background); }

header { display: flex; align-items: center; gap: 0.5rem; padding-top: 0.6rem; border-top: 1px solid var(--border); }
h2 { flex: 1; }

.dials { display: grid; grid-template-columns: repeat(3, minmax(0, 1fr)); gap: 0.8rem; }
.styles { display: grid; grid-column: span 2; align-content: center; gap: 0.5rem; }
.styles label { display: flex; flex-flow: row; align-items: center; justify-content: space-between; }
.styles select { width: 66%; }

.notes { display: grid; gap: 0.35rem; margin: 0; padding: 0.75rem 0 0; border-top: 1px solid var(--border); font-size: 0.82rem; }
.notes li { display: flex; gap: 0.5rem; margin: 0; color: var(--muted-foreground); }
.notes li.changed { color: var(--primary-text); }
.notes :global(svg) { flex: none; margin-top: 0.15rem; }
