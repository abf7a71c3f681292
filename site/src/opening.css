.opening {
  display: flex;
  align-items: center;
  gap: 1rem;
  width: min(100%, 34rem);
  margin-inline: auto;
}

button { flex: none; width: 7rem; }
.slider { flex: 1; min-width: 0; }
.angle { width: 2.5rem; font: 1.15rem var(--font-heading); font-variant-numeric: lining-nums tabular-nums; }
