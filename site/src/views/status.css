p { flex: 1; align-self: center; margin: 0 8px; color: var(--dim); font-size: 1rem; line-height: 1.3 }
.met { color: #9fe0a8; font-weight: 600 }
.missed { color: var(--cream) }

@media (max-width: 680px) {
  p { order: 1; flex-basis: 100%; min-height: 2.6em; margin: 0 }
}
