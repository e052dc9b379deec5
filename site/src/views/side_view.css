.side-view { display: block; width: 100%; max-height: 7rem }
.road { stroke: var(--border); stroke-width: 2 }
.frame { fill: light-dark(#2b3948, #607286) }
.cab { fill: var(--crane) }
.glass { fill: #d7ebf8 }
.wheel { fill: #b9c3cd; stroke: light-dark(#1b242e, #4a5663); stroke-width: 5 }
.timber { fill: var(--timber) }
.beam { fill: var(--paint, var(--tone, var(--steel))); stroke: var(--card); stroke-width: 0.8 }
