.faults { display: grid; gap: 0.25rem; margin: 0; padding: 0; list-style: none }

li { display: flex; gap: 0.4rem; margin: 0; color: var(--tone); font-size: 0.82rem; line-height: 1.3 }
li :global(svg) { flex: none; margin-top: 0.1em }
