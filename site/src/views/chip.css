.piece {
  container-type: inline-size;
  display: grid;
  align-content: start;
  grid-template-columns: minmax(0, 1fr);
  gap: 1px;
  min-width: 0;
  padding: 0.3rem;
  border: 1px solid color-mix(in srgb, var(--paint, var(--tone, var(--steel))) 55%, transparent);
  border-radius: 5px;
  background: color-mix(in srgb, var(--paint, var(--tone, var(--steel))) 11%, var(--card));
}

.piece.pointed-at { outline: 3px solid var(--ring); outline-offset: -1px }

.name { display: flex; align-items: center; gap: 0.25rem; font-size: 0.8rem }
.name strong { min-width: 0; line-height: 1.15; overflow-wrap: anywhere }

.sizes {
  display: flex;
  flex-wrap: wrap;
  justify-content: space-between;
  column-gap: 0.2rem;
  color: var(--muted-foreground);
  font-size: 0.7rem;
}

.flag {
  display: inline-flex;
  align-items: center;
  gap: 0.15rem;
  color: var(--tone);
  font-size: 0.68rem;
  font-weight: 650;
  letter-spacing: -0.02em;
}

.flag :global(svg) { flex: none; width: 1em; height: 1em }

.flag-key { display: flex; flex-wrap: wrap; gap: 0.4rem 2rem; margin: 0.9rem 0 0; font-size: 0.8rem }
.flag-key .flag { font-size: inherit }
.flag-key dd { margin: 0; color: var(--muted-foreground) }

@container (max-width: 84px) {
  .sizes { font-size: 0.66rem; letter-spacing: -0.03em }
  .flag :global(svg) { display: none }
}
