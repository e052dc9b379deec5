.player > header { flex-wrap: wrap; gap: 0.5rem 2rem }
.caption { flex: 1 1 22rem; margin: 0; font-size: 1.1rem; font-weight: 600 }

.so-far { display: flex; gap: 1.5rem; margin: 0 }
dt { color: var(--muted-foreground); font-size: 0.75rem }
dd { margin: 0; font-variant-numeric: tabular-nums; font-weight: 700 }

.transport { display: flex; flex-wrap: wrap; align-items: center; gap: 0.5rem 1.5rem }
.controls { display: flex; align-items: center; gap: 0.4rem }
.play { min-width: 6.5rem }

.timeline { display: grid; flex: 1 1 20rem; min-width: 0 }
.timeline svg { width: calc(100% - 1rem); height: 2.6rem; margin-inline: 0.5rem }
.timeline rect { fill: var(--set-down) }
.timeline rect.over { fill: var(--buried) }
.timeline rect.to-come { opacity: 0.35 }
.timeline line { stroke: var(--muted-foreground); stroke-dasharray: 4 4; vector-effect: non-scaling-stroke }
.timeline input { width: 100%; height: 1.1rem; min-height: 0; margin: 0 }

.timeline p {
  display: flex;
  justify-content: space-between;
  gap: 1rem;
  margin: 0;
  color: var(--muted-foreground);
  font-size: 0.75rem;
}

.timeline p span:last-child { white-space: nowrap }

@media (max-width: 700px) {
  /* The caption keeps its height, so that the controls don't move as it changes. */
  .caption { min-height: 3lh; font-size: 0.95rem }

  /* This leaves a strip under the scene for the zoom buttons, which would cover the stadium. */
  .picture :global(.scene) { margin-bottom: 3rem }
}
