.timeline { position: relative; display: grid; grid-template-columns: 5.4rem 1fr; gap: 12px; padding: 10px 26px 6px 16px; background: #191622 }
.timeline > svg { width: 100%; overflow: visible }

.tallies { list-style: none; margin: 0; padding: 0 }
.tallies li { display: flex; justify-content: space-between; align-items: center; height: 40px; margin: 0; color: var(--bell) }
.tallies b { color: var(--cream); font-size: 1.1rem; font-variant-numeric: tabular-nums }

.tick { stroke: #242031 }
.tick.major { stroke: var(--rule) }
text { fill: var(--dim); font-size: 11px; text-anchor: middle }
polyline { fill: none; stroke: var(--bell); opacity: .35; vector-effect: non-scaling-stroke }
.thread { stroke: var(--cream); opacity: .3 }
.stroke { fill: var(--bell); stroke: #191622 }
.mark { fill: none; stroke: var(--bell); stroke-width: 1.2; pointer-events: all; vector-effect: non-scaling-stroke }
.culprit { fill: none; stroke: #ff6b6b; stroke-width: 2; stroke-dasharray: 4 2; pointer-events: none }
.outdated :is(.stroke, .culprit) { opacity: .3 }
.outdated :is(.thread, polyline) { opacity: .12 }
.playhead { stroke: var(--cream); stroke-width: 1.5 }

.unheard { position: absolute; grid-area: 1 / 2 / 2 / 3; top: 0; right: 6px; translate: 0 -50%; margin: 0; color: var(--dim); font-size: .85rem; font-style: italic; pointer-events: none }

.lists { display: flex; flex-wrap: wrap; align-items: baseline; gap: 0 24px; padding: 0 16px 6px; background: #191622; color: var(--dim); font-size: .85rem }
.lists details { margin: 0; padding: 0; border: 0; border-radius: 0; background: none }
.lists details[open] { flex: 1 1 17rem }
.lists summary { width: fit-content; min-height: 28px; padding: 0; gap: 8px; color: inherit; font-weight: 400 }
.lists ol { columns: 17rem; margin: 0; padding: 0; list-style: none; color: var(--cream) }
.mark-list ol { columns: 12rem }
.lists li, .lists p { margin: 0 }
.lists > .empty-note { order: 1; margin-inline-start: auto }

@media (max-width: 680px) {
  .timeline { grid-template-columns: 4.6rem 1fr; padding-inline: 14px 18px }
  .lists { display: contents }
  .lists > :is(details, .empty-note) { order: 0; margin: 0; padding: 0 14px 6px; background: #191622 }

  /* The marks are listed below the sliders, which they'd push from under a finger as they came and went. */
  .lists > .mark-list { order: 2; padding-top: 6px }
  circle { scale: .6; transform-box: fill-box; transform-origin: center }
}
