.map {
  display: block;
  width: 100%;
  height: auto;
  border-radius: 0.6rem;
  background: var(--land);
}

text {
  fill: var(--foreground);
  font-size: 17px;
  paint-order: stroke;
  stroke: var(--land);
  stroke-opacity: 0.6;
  stroke-width: 3;
}

.camera circle { fill: var(--foreground); stroke: var(--land); stroke-width: 1.5 }
.camera text { text-anchor: middle }
.scale path { fill: none; stroke: var(--foreground); stroke-width: 1.5 }
.scale text, .north { stroke: none }

.range path { stroke: var(--range); stroke-linecap: round; stroke-linejoin: round; transition: opacity 0.2s }
.area { fill: var(--range); stroke-width: 24; opacity: var(--range-opacity, 0.25) }
.edge { fill: none; stroke-width: 2 }
