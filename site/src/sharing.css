.link-notice {
  display: flex;
  align-items: center;
  justify-content: center;
  gap: 1rem;
  width: 100%;
  margin: 0;
  font-size: 0.82rem;
}

.link-notice button { flex: none; }
