@import "stet/look";

@palette { color: #e6b455; gray: warm }

:root {
  --font-heading: "Iowan Old Style", "Palatino Linotype", Palatino, Georgia, "Liberation Serif", serif;
  --radius: 10px;
  --night: #15131d;
  --panel: #1f1c2a;
  --rule: #38334a;
  --cream: #f3e9d6;
  --dim: #aaa2b8;
  --brass: #e6b455;
}

html, body { background: var(--night); color: var(--cream) }

h2 { font-family: var(--font-heading); letter-spacing: 0 }

/* Each bell has one color, on its rope, its sliders and its strokes. */
.bell-treble { --bell: #7fd6cb; @palette { color: #7fd6cb } }
.bell-middle { --bell: #f4c465; @palette { color: #f4c465 } }
.bell-tenor { --bell: #f49486; @palette { color: #f49486 } }
