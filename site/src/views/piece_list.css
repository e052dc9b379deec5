.piece-list {
  display: grid;
  grid-template-columns: 19rem minmax(0, 1fr);
  align-items: start;
  gap: 0.9rem;
}

.flags { display: inline-flex; gap: 0.75rem }
.flags :global(.flag) { font-size: 0.8rem }

@media (max-width: 1000px) {
  .piece-list { grid-template-columns: minmax(0, 1fr) }
}
