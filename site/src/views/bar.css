.bar {
  align-items: center;
  display: flex;
  font-size: 0.75rem;
  inset-block: 0;
  overflow: hidden;
  position: absolute;
  white-space: nowrap;
}
