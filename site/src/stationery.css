fieldset { display: flex; flex-flow: row; gap: 0.6rem; margin-block: 0.4rem; }
[aria-pressed="true"] { box-shadow: 0 0 0 2px var(--background), 0 0 0 4px var(--primary); }

.sizes button { flex: 1; flex-direction: column; gap: 0; height: auto; padding: 0.5rem 0; }

.papers button {
  width: 3rem;
  height: 3rem;
  border: 1px solid var(--border);
  border-radius: 50%;
  background: linear-gradient(135deg, var(--paper) 50%, var(--cover) 50%) border-box;
}

.option { display: grid; gap: 0.35rem; }
.omission { color: var(--primary-text); }
