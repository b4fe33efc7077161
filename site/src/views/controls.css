.sliders { display: grid; grid-template-columns: repeat(3, 1fr) }
.bell { display: grid; gap: 2px; padding: 0 18px 10px }
h2 { margin: 0; font-size: 1.25rem; font-weight: 500; color: var(--bell) }
.bell > label { display: grid; grid-template-columns: 3.4rem 1fr 3.3rem; gap: 8px; align-items: center; margin: 0; font-weight: 400 }
.bell > label > * { grid-column: auto }
.bell span, .wait label { color: var(--dim) }
.bell b { text-align: end; font-weight: 600; font-variant-numeric: tabular-nums; white-space: nowrap }
.bell .slider { width: 100%; min-width: 0; height: 24px; min-height: 0; margin: 0; accent-color: var(--bell) }

/* With a mouse, the buttons are small enough to leave this slider in line with the two above. */
.wait { --nudge: 22px; display: grid; grid-template-columns: calc(3.4rem - var(--nudge)) var(--nudge) 1fr var(--nudge) calc(3.3rem - var(--nudge)); gap: 4px; align-items: center }
.wait label { margin: 0; font-weight: 400 }
.nudge { width: var(--nudge); height: var(--nudge); min-width: 0; min-height: 0; padding: 0; border-radius: 6px; color: var(--bell); touch-action: manipulation }

/* The controls keep to the top, so that a long sentence can't move them. */
.release-bar { display: flex; align-items: start; gap: 8px; padding: 10px 18px 11px; border-top: 1px solid var(--rule) }
.release, .finish { flex: none; height: 44px; font-size: 1rem; font-weight: 600 }
.release { width: 12.2rem }
.finish { padding-inline: 14px; touch-action: manipulation }
.hurry { flex: none; display: flex; align-items: center; gap: 8px; height: 44px; margin: 0 0 0 auto; color: var(--dim) }
.hurry input { margin: 0 }

/* Three bells abreast leave no room for a finger's buttons beside the slider, so they go above it. */
@media (681px <= width <= 1080px), (min-width: 681px) and (pointer: coarse) {
  .wait { --nudge: 44px; grid-template-columns: 1fr var(--nudge) var(--nudge) 3.3rem }
  .wait .slider { grid-area: 2 / 1 / 3 / -1 }
}

@media (max-width: 680px) {
  /* The sliders go last, so that the bells, the button and the timeline show together. */
  .sliders { order: 1; grid-template-columns: 1fr }
  .bell { grid-template-columns: 3.8rem 1fr; align-items: center; padding: 6px 14px 8px; border-top: 1px solid var(--rule) }
  h2 { grid-row: span 2 }
  .bell .slider { height: 30px }
  .wait { --nudge: 44px; grid-column: 1 / -1; grid-template-columns: 2rem var(--nudge) 1fr var(--nudge) 2.2rem; gap: 6px }
  .release-bar { flex-wrap: wrap; padding: 12px 14px }
  .release { flex: 1 0 10.5rem; max-width: 12.2rem; padding-inline: 0 }
  .finish { padding-inline: 10px }
}

/* On the narrowest phones, the three share a row only if Hurry's word goes under its switch. */
@media (max-width: 384px) {
  .release-bar { column-gap: 6px }
  .hurry { flex-direction: column; justify-content: center; gap: 2px }
}
