.link-notice {
  display: flex;
  align-items: center;
  justify-content: center;
  gap: 1rem;
  width: 100%;
  margin: 0;
  font-size: 0.82rem;
}

.link-notice button { flex: none; }

.refusal {
  display: grid;
  grid-template-columns: minmax(0, 1fr) auto;
  align-items: start;
  gap: 0.5rem;
  width: 100%;
  padding: 0.5rem 0.25rem 0.5rem 0.75rem;
  border-left: 0.25rem solid var(--primary);
  font-size: 0.82rem;
}

.refusal p { margin: 0; }

/* One click or one long press selects the whole link. */
.address { display: block; color: var(--muted-foreground); word-break: break-all; -webkit-user-select: all; user-select: all; }
