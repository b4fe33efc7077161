.timeline { position: relative; display: grid; grid-template-columns: 5.4rem 1fr; gap: 12px; padding: 10px 26px 6px 16px; background: #191622 }
.timeline > svg { width: 100%; overflow: visible }

.tallies { list-style: none; margin: 0; padding: 0 }
.tallies li { display: flex; justify-content: space-between; align-items: center; height: 40px; margin: 0; color: var(--bell) }
.tallies b { color: var(--cream); font-size: 1.1rem; font-variant-numeric: tabular-nums }

.tick { stroke: #242031 }
.tick.major { stroke: var(--rule) }
text { fill: var(--dim); font-size: 11px; text-anchor: middle }
polyline { fill: none; stroke: var(--bell); opacity: .35; vector-effect: non-scaling-stroke }
.thread { stroke: var(--cream); opacity: .3 }
.stroke { fill: var(--bell); stroke: #191622 }
.culprit { fill: none; stroke: #ff6b6b; stroke-width: 2; stroke-dasharray: 4 2; pointer-events: none }
.playhead { stroke: var(--cream); stroke-width: 1.5 }

.waiting { position: absolute; inset: 10px 26px 26px 7.5rem; display: grid; place-items: center; margin: 0; color: var(--dim); text-align: center }

.stroke-list { margin: 0; padding: 0 16px 6px; border: 0; border-radius: 0; background: #191622; color: var(--dim); font-size: .85rem }
.stroke-list summary { width: fit-content; min-height: 28px; padding: 0; gap: 8px; color: inherit; font-weight: 400 }
.stroke-list ol { columns: 17rem; margin: 0; padding: 0; list-style: none; color: var(--cream) }
.stroke-list li, .stroke-list p { margin: 0 }

@media (max-width: 680px) {
  .timeline { grid-template-columns: 4.6rem 1fr; padding-inline: 14px 18px }
  circle { scale: .6; transform-box: fill-box; transform-origin: center }
}
