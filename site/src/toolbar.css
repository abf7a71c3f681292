header {
  display: flex;
  flex-wrap: wrap;
  grid-column: 1 / -1;
  align-items: center;
  justify-content: space-between;
  gap: 0.25rem 1rem;
  padding: 0.6rem 1.25rem;
  border-bottom: 1px solid var(--border);
}

hgroup { display: flex; flex-direction: row; align-items: baseline; gap: 1rem; }
h1 { font-size: 1.5rem; }
.tools { display: flex; flex-wrap: wrap; gap: 0.25rem; }

@media (max-width: 75rem) {
  hgroup p { display: none; }
}

@media (max-width: 50rem) {
  header { justify-content: center; padding-inline: 0.25rem; }
  .tools { justify-content: center; gap: 0; }
}
