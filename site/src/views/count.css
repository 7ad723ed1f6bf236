.banner { display: flex; flex-wrap: wrap; align-items: center; gap: 0.25rem 2rem }

.count { margin: 0; font: 1.5rem/1.1 var(--font-heading) }
.count strong { color: var(--eyeshine); font-size: 3rem; font-variant-numeric: lining-nums }

.tally { display: grid; flex: 1 1 22rem; gap: 0.3rem }
.progress { margin: 0; color: var(--muted-foreground); font-size: 0.875rem }
.heads { display: flex; flex-wrap: wrap; gap: min(0.25rem, 0.5vw) }

.head { width: clamp(1rem, 3.6vw, 2rem); height: auto }
.head * { transition: fill 0.6s, stroke 0.6s }
.head path { stroke-width: 1.5; stroke-linejoin: round }
.certain path { fill: var(--eyeshine); stroke: var(--eyeshine) }
.certain ellipse { fill: var(--night) }
.possible path { fill: transparent; stroke: #9db5a8; stroke-dasharray: 2.5 2.5 }
.possible ellipse { fill: var(--eyeshine) }
.ruled_out path { fill: #ffffff12; stroke: transparent }
.ruled_out ellipse { fill: transparent }

@media (max-width: 40rem) {
  .count strong { font-size: 2.25rem }
}
