.section { display: block; width: 100%; border-radius: 12px }

.sky { fill: light-dark(#d9edf9, #16263d) }
.sun { fill: light-dark(#fbd77a, #e9edf2) }
.far-island { fill: light-dark(#b3c6d6, #24374e) }
.sea { fill: light-dark(#3d8fcb, #17466e) }
.ripple { stroke: #fff; stroke-opacity: 0.5; stroke-width: 1.5; stroke-linecap: round }
.rock { fill: light-dark(#efe3cd, #2c2924) }
.house { fill: light-dark(#fff, #c9d2dd) }
.shade { fill: light-dark(#d3dde8, #8e9bab) }
.paint { fill: #1769aa }
.glazing { stroke: #fff; stroke-opacity: 0.55; stroke-width: 1.2 }
.stem { fill: none; stroke: #6b5a3c; stroke-width: 2 }
.blossom { stroke: #d63d7d; stroke-width: 13; stroke-linecap: round }
.cypress { fill: light-dark(#4d7553, #31513a) }

.pipe { fill: none; stroke: #c0794a; stroke-width: 4; stroke-linejoin: round }
.wall { stroke: light-dark(#c8b48f, #594f3f); stroke-width: 12; stroke-linejoin: round }
.hollow { fill: light-dark(#fbf8f1, #15171a) }
.water { fill: light-dark(#64b1e4, #2c78b3) }
.deep { fill: light-dark(#3b8fcd, #1e5c8e) }
.dipstick { stroke: light-dark(#7a5c38, #c9a878); stroke-width: 3; stroke-dasharray: 9 1 }

.mark path { fill: none; stroke: var(--tone); stroke-width: 1.3; stroke-dasharray: 4 3 }
.mark.tone-water path { stroke-dasharray: none; stroke-width: 2 }
.mark text { font-size: 13px; fill: var(--foreground) }
.mark .figure { font-size: 14px; font-weight: 700; fill: color-mix(in oklab, var(--tone) 85%, var(--foreground)) }
