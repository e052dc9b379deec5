.far { fill: light-dark(#c3d5e6, #243449) }
.tiers { fill: none; stroke: var(--sky-low); stroke-width: 3 }
.land { fill: light-dark(#ddd3c1, #2c2b29) }
.patch { fill: light-dark(#cdc0a8, #383530); stroke: var(--set-down); stroke-dasharray: 9 6; stroke-width: 2 }
.footing { fill: light-dark(#a9aeb3, #5c636b) }
.lattice { fill: none; stroke: light-dark(#e5a400, var(--crane)); stroke-linejoin: round; stroke-width: 2.5 }
.cable { fill: none; stroke: light-dark(#2b3948, #aab7c5); stroke-width: 1.3 }
.dark-part { fill: light-dark(#2b3948, #566678) }
.cab { fill: var(--crane) }
.glass { fill: #d7ebf8 }
.tire { fill: light-dark(#1b242e, #0c0f13) }
.lamp { fill: var(--buried) }
.shadow { fill: #0002 }
