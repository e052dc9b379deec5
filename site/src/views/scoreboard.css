.scoreboard {
  display: grid;
  grid-template-columns: repeat(6, auto);
  gap: 1px;
  margin: 0;
  overflow: hidden;
  border: 1px solid var(--border);
  border-radius: var(--radius);
  background: var(--border);
}

.scoreboard > div {
  --tone: var(--success);
  display: grid;
  grid-template-columns: auto 1fr;
  align-content: center;
  gap: 0 0.75rem;
  padding: 0.6rem 1rem;
  background: var(--card);
}

.scoreboard > .bad { --tone: var(--destructive) }

dt { color: var(--foreground); font-weight: 600 }
dd { margin: 0 }

.figure {
  grid-area: 1 / 1 / 3;
  align-self: center;
  color: var(--tone);
  font-size: 1.75rem;
  font-variant-numeric: tabular-nums;
  font-weight: 750;
  line-height: 1;
  white-space: nowrap;
}

.note { color: var(--muted-foreground); font-size: 0.8rem }

@media (max-width: 1150px) {
  .scoreboard > div { grid-template-columns: 1fr; align-content: start; gap: 0.15rem }
  .figure { grid-area: 1 / 1; font-size: 1.4rem }
}

@media (max-width: 700px) {
  .scoreboard { grid-template-columns: repeat(3, 1fr) }
  .scoreboard > div { padding: 0.5rem }
  dt { font-size: 0.7rem; line-height: 1.2 }
  .figure { font-size: 1.1rem }
  .note { display: none }
}

@media print {
  .scoreboard { display: none }
}
