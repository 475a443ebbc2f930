.stage {
  display: grid;
  grid-template: minmax(0, 1fr) / 14.5rem minmax(0, 1fr);
  height: 100%;
}

.rail {
  border-right: 1px solid var(--border);
  display: flex;
  flex-direction: column;
  gap: 0.6rem;
  overflow-y: auto;
  padding: 0.75rem 0.9rem;
}

.frame {
  background: var(--water);
  position: relative;
}
