.letter-gap { display: none }
.spare-room { position: absolute; top: 0; width: 1px; pointer-events: none }

/* While the buttons are held still, the browser mustn't scroll to hold something else. */
:global(html:has(.spare-room)) { overflow-anchor: none }

/* app.css puts the letter above the buttons up to 1080px, and beside them from there on, where it
   needs no gap. Either way, a scroll bar that came and went with an open list would shift them. */
@media (max-width: 1080px) {
  .letter-gap { display: block }
  :global(html:not(:has(:modal))) { overflow-y: scroll }
}

@media (min-width: 1081px) {
  :global(html) { scrollbar-gutter: stable }
}
