.notebook { grid-area: notebook; align-self: start; display: grid; gap: 6px; width: 100%; max-width: 440px; margin-inline: auto }
header { display: flex; justify-content: space-between; align-items: center }
h2 { margin: 0; font-size: 1.25rem; font-weight: 500 }
.name { color: var(--bell) }
.notebook :global([role=tabpanel]) { padding: 0; margin: 0 }
p { margin: 0; color: var(--dim); font-size: .8rem }

svg { display: block; width: 100%; overflow: visible; user-select: none }
text { fill: var(--dim); font-size: 10.5px; text-anchor: middle }
.side { text-anchor: end }
.square { cursor: pointer }
.square.barred { opacity: .3; cursor: not-allowed }
.blank { fill: #232030; stroke: var(--night); stroke-width: 1.5 }
.square:not(.barred):hover .blank { fill: var(--rule) }
.tried { fill: var(--bell); stroke: var(--night); stroke-width: 1.5 }
.count { fill: #fff; font-weight: 700 }
.current { fill: none; stroke: var(--bell); stroke-width: 1.5; pointer-events: none }
