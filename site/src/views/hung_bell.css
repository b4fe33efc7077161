.wheel { fill: none; stroke: #6b4a32; stroke-width: .7 }
.wheel circle { stroke-width: 1.3 }
.rope { stroke: #c9b48a; stroke-width: 2.5; stroke-dasharray: 5 1 }
.wool { fill: var(--bell) }
.stripes { stroke: #fffaf0; stroke-width: 4 }
.bands { stroke: #8a6128; stroke-width: .25 }
.lip { stroke: #e2b660; stroke-width: .7; stroke-linecap: round }
.headstock { fill: #7a5133; stroke: #3a2416; stroke-width: .3 }
.straps { stroke: var(--bell); stroke-width: .9 }
.axle { fill: #2a2730; stroke: #a9a6b3; stroke-width: .35 }
.clapper { fill: #e9e6ee; stroke: #b9b6c4; stroke-width: .8 }
.ball { stroke: #6f6b7c; stroke-width: .25 }

/* A leather tie holds the clapper in the middle until the bell is let go. */
.tie { stroke: #c2603f; stroke-width: .7; opacity: 0 }
.held .tie { opacity: 1 }

/* A bell that isn't swinging is hauled to its height. */
@media (prefers-reduced-motion: no-preference) {
  .held .turning, .held .sally { transition: rotate var(--haul) ease-out, translate var(--haul) ease-out }
}

.spark { fill: var(--bell); fill-opacity: .5; stroke: #fffaf0; stroke-width: .4 }
