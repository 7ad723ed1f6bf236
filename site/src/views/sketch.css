.sketch { display: block; height: 100%; aspect-ratio: 1; --pale: #f7f3ea; --rings: var(--dark) }

.black { --fur: #1c1c20; --dark: #45454d }
.grey { --fur: #8d949e; --dark: #565c66 }
.ginger { --fur: #dd8b3e; --dark: #a85a1e }
.tabby { --fur: #9c8261; --dark: #47372a }
.tortoiseshell { --fur: #33261f; --dark: #5f4a3c }
.white { --fur: #ebe6db; --dark: #b5ad9d; --pale: white }

/* A cat whose coat wasn't noted is just a blur. */
.unknown { --fur: #59645d; --dark: #2f3833; filter: blur(1.5px) }

.shadow { fill: #0004 }
.fur, .paw { fill: var(--fur) }
.face { filter: drop-shadow(0 2px 1px #0004) }
.paw { stroke: var(--dark); stroke-width: 1 }
.pale { fill: var(--pale) }
.patches { fill: #c9782f }
.inner-ear { fill: #c98f86; opacity: 0.7 }
.nose { fill: #cf8a82; stroke: #cf8a82; stroke-width: 1.5; stroke-linejoin: round }
.eye { fill: #ffe58f; filter: drop-shadow(0 0 4px #ffe58faa) }
.pupil { fill: #1a1a12 }

.stripes, .crease, .whiskers, .tail { fill: none; stroke-linecap: round; stroke-linejoin: round }
.stripes { stroke: var(--dark); stroke-width: 4.5 }
.crease { stroke: var(--dark); stroke-width: 1.5 }
.whiskers { stroke: #fffb; stroke-width: 0.8 }
.tail { stroke: var(--fur); stroke-width: 14 }
.rings { stroke: var(--rings); stroke-dasharray: 6 8; stroke-linecap: butt }
.tip { stroke: var(--pale); stroke-dasharray: 14 200; stroke-dashoffset: -86 }
