.toolbar select { width: auto }

.sheets {
  display: grid;
  grid-template-columns: repeat(auto-fill, minmax(min(36rem, 100%), 1fr));
  gap: 1.25rem;
}

.sheet {
  display: flex;
  flex-direction: column;
  gap: 0.9rem;
  min-width: 0;
  padding: clamp(0.75rem, 3vw, 2rem);
  background: white;
  box-shadow: 0 1px 5px #0003;
  color: var(--foreground);
  print-color-adjust: exact;
}

.sheet p, .sheet h2, .sheet dl, .sheet dd { margin: 0 }

header {
  display: flex;
  align-items: end;
  justify-content: space-between;
  gap: 1rem;
  padding-bottom: 0.5rem;
  border-bottom: 4px solid var(--night);
}

header h2 { flex: none; font-size: 2rem; line-height: 1 }
header p { color: var(--muted-foreground); font-size: 0.8rem; text-align: end }
header strong { display: block; color: var(--foreground); font-size: 1rem; overflow-wrap: anywhere }

dl { display: flex; flex-wrap: wrap; justify-content: space-between; gap: 0.5rem 1rem }
dt { color: var(--muted-foreground); font-size: 0.75rem }
dd { font-weight: 700 }

.picture { align-self: center; width: min(24rem, 100%) }
.sheet :global(td), .sheet :global(th) { height: auto; padding-block: 0.35rem }
.sheet :global(tr) { --row-background: white }
.tick-box { display: inline-block; width: 1rem; height: 1rem; border: 1.5px solid; vertical-align: middle }

footer { display: flex; gap: 1.5rem; margin-top: auto; padding-top: 2rem; break-inside: avoid }
footer span { flex: 1; border-top: 1px solid; color: var(--muted-foreground); font-size: 0.75rem }

@media print {
  .sheets { display: block }
  .sheet { padding: 0; box-shadow: none }
  .sheet + .sheet { break-before: page }
}
