.controls {
  grid-area: controls;
  display: flex;
  flex-direction: column;
  gap: 0.35rem;
  margin-top: 0.4rem;
  padding: 0.8rem 1.4rem 1rem;
  border-top: 1px solid var(--line);
}
