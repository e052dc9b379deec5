.piece-list {
  display: grid;
  grid-template-columns: 19rem minmax(0, 1fr);
  align-items: start;
  gap: 0.9rem;
}

/* The columns give way in a narrow window, which would otherwise push the flags out of sight. */
.piece-list :global(table) { table-layout: auto; width: 100%; min-width: 0 !important }
strong { display: block; min-width: 6rem; overflow-wrap: anywhere; white-space: normal }

.flags { display: inline-flex; flex-wrap: wrap; gap: 0 0.75rem }
.flags :global(.flag) { font-size: 0.8rem }

@media (max-width: 1150px) {
  .piece-list { grid-template-columns: minmax(0, 1fr) }
}
