/* It floats, so that nothing moves when it comes and goes. */
.planning {
  position: fixed;
  inset: 4.5rem 0 auto;
  z-index: 10;
  display: grid;
  grid-template-columns: minmax(0, 1fr) auto;
  align-items: center;
  gap: 0.3rem 1rem;
  width: min(24rem, 100vw - 1.5rem);
  margin-inline: auto;
  padding: 0.7rem 0.9rem;
  border: 1px solid var(--primary);
  border-radius: var(--radius);
  background: var(--card);
  box-shadow: 0 4px 16px #0004;
}

p { margin: 0; font-variant-numeric: tabular-nums }
progress { width: 100% }
button { grid-area: 1 / 2 / 3 }

/* The masthead has room for it here. */
@media (min-width: 1000px) {
  .planning { top: 0.2rem }
}

@media print {
  .planning { display: none }
}
