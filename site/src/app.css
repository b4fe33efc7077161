/* The page is only as wide as lets the belfry and its timeline fit the window's height together. */
main { display: grid; grid-template: "header header" auto "tower post" auto "tower notebook" 1fr / minmax(0, 1fr) 330px; gap: 10px 22px; max-width: max(1120px, (100dvh - 396px) * 2.5 + 392px); margin: 0 auto; padding: 10px 20px 16px; background: none; color: inherit }
header { grid-area: header; display: flex; align-items: center; gap: 4px }
h1 { margin: 0; font-size: 1.7rem; font-weight: 500; white-space: nowrap }
.tagline { flex: 1; margin: 4px 0 0 14px; color: var(--dim); font: italic 1.05rem var(--font-heading) }
.post-place { grid-area: post }
.tower { grid-area: tower; display: grid; grid-template-columns: minmax(0, 1fr); align-self: start; background: var(--panel); border: 1px solid var(--rule); border-radius: 14px; overflow: hidden }

/* Here the letter moves above the buttons. views/steady.css has to switch at this same width to hold
   them still, and post.css and controls.css use it too. */
@media (max-width: 1080px) {
  main { grid-template: "header" "post" "tower" "notebook" / minmax(0, 1fr); gap: 14px; padding: 10px }
  h1 { flex: 1; font-size: 1.45rem }
  .tagline { display: none }
}
