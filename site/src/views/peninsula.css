.sea { fill: light-dark(#d3e4e6, #16262c) }
.shallows { fill: none; stroke: light-dark(#e0eded, #1b3037); stroke-width: 30 }
.land { fill: var(--land); stroke: light-dark(#a9bdb6, #3b4f48) }
.hills { fill: light-dark(#5c7a3a12, #ffffff06); stroke: light-dark(#5c7a3a30, #ffffff12) }
