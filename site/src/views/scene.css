.scene {
  display: block;
  width: 100%;
  max-height: max(16rem, 100dvh - 24rem);
  border-radius: 6px;
  background: linear-gradient(var(--sky-high), var(--sky-low));
}

text { text-anchor: middle }
.label { fill: var(--foreground); font-size: 14px; font-weight: 600 }
.planned { stroke: var(--steel); stroke-dasharray: 3 4; stroke-width: 1.5; opacity: 0.6 }

.piece { fill: var(--steel) }
.piece.buried { fill: var(--buried) }
.piece.down { fill: var(--set-down) }
.piece.rising, .piece.erected { fill: light-dark(#1f5f9e, #62aaf0) }
.timber { fill: var(--timber) }
.web { opacity: 0.78 }
.piece circle { fill: var(--night) }
.piece.buried circle { fill: #a51d12 }
.piece text { fill: white; font-size: 11px; font-weight: 700 }
