.post { display: grid; gap: 8px; min-width: 0 }
header { display: flex; justify-content: space-between; align-items: baseline }
h2 { margin: 0; font-size: 1.25rem; font-weight: 500 }
.score { color: var(--dim) }

.post :global([role=tablist]) { display: grid; grid-template-columns: repeat(7, 1fr); gap: 2px; padding: 0; margin: 0; border: 0; box-shadow: none; overflow: visible }
.post :global([role=tab]) { position: relative; display: grid; place-items: center; min-width: 0; min-height: 36px; padding: 0; margin: 0; border: 0; background: none; box-shadow: none }
.post :global([role=tab])::after { content: none }
.post :global([role=tabpanel]) { padding: 0; margin: 0 }

.seal { display: grid; place-items: center; width: 28px; height: 28px; border: 1px solid #575069; border-radius: 50%; color: var(--cream) }
.seal.done { background: var(--brass); border-color: var(--brass); color: #2a1d08; font-weight: 700 }
:global([aria-selected=true]) > .seal { outline: 2px solid var(--cream); outline-offset: 1px }

.letter { --ink: #33271a; display: grid; gap: 8px; padding: 16px 18px; border-radius: 4px 4px 18px 4px; background: linear-gradient(165deg, #f8efdb, #ecdcba); color: var(--ink) }
.letter p { margin: 0 }
.sheets { display: grid }
.sheets > .letter { grid-area: 1 / 1; align-content: space-between }
.underneath { visibility: hidden }
h3 { display: flex; justify-content: space-between; align-items: center; gap: 8px; margin: 0; font: 600 1.35rem/1.2 var(--font-heading); color: inherit }
.plea { font: italic 1.05rem/1.35 var(--font-heading) }
.from { font: .95rem var(--font-heading); text-align: end; color: #65523a }
.from::before { content: "— " }
.terms { padding: 8px 10px; border-inline-start: 3px solid #a5432c; background: #0000000d; font-weight: 600; line-height: 1.35 }
.stamp { padding: 1px 7px; border: 2px solid; border-radius: 4px; rotate: -6deg; color: #2f6b3c; font: 700 .8rem var(--font-sans); letter-spacing: .08em; text-transform: uppercase }
details { padding: 0; border: 0 }
summary { padding: 0; min-height: 0; color: #7c3320; cursor: pointer }
.letter details p { margin-top: 4px; line-height: 1.35 }
.next { border: 0; background: var(--ink); color: #f8efdb }
.finale { color: #2f6b3c; font-weight: 600 }

/* The seals take two rows, except where the post is wide enough for them all. */
@media (520px <= width <= 1080px) {
  .post :global([role=tablist]) { grid-template-columns: repeat(13, 1fr) }
}
