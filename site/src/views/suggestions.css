ol { display: grid; gap: 0.6rem; margin: 0; padding: 0; list-style: none }
p { margin: 0 }

li {
  display: grid;
  grid-template-columns: minmax(0, 1fr) auto;
  align-items: center;
  gap: 0.4rem;
  margin: 0;
  padding-bottom: 0.6rem;
  border-bottom: 1px solid var(--border);
}

.pair { display: grid; gap: 0.2rem }
.pair p { display: flex; align-items: center; gap: 0.4rem; font-size: 0.85rem; line-height: 1.15 }
.pair strong { overflow-wrap: anywhere }
.pair small { display: block; color: var(--muted-foreground); font-size: 0.72rem }
.effects { display: flex; flex-wrap: wrap; grid-column: 1 / -1; gap: 0.25rem }
.badge { font-size: 0.7rem }
