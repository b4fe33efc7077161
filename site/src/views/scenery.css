.star { fill: #fff6e0; opacity: .7 }
.moon { fill: #fdf0cf; opacity: .9 }
.far-hills { fill: #6a4569 }
.near-hills { fill: #2f2646 }
.house { fill: #211b35 }
.window { fill: #3d3358; transition: fill 1.5s }
.lit .window { fill: #ffd977; filter: drop-shadow(0 0 4px #ffb84d) }
.stone { fill: #292434 }
.mortar { stroke: #1e1a28; stroke-width: 2; fill: none }
.arch { fill: none; stroke: #3b3449; stroke-width: 9 }
.floor { fill: #1f1c2a }
.beam { fill: #3a281f; stroke: #241813; stroke-width: 2 }
