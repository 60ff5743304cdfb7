svg { display: block; width: 100%; }
.within { fill: var(--within); opacity: 0.08; }
.goal { stroke: var(--over); stroke-width: 1.2; stroke-dasharray: 4 3; }
polyline { fill: none; stroke: var(--tone); stroke-width: 1.2; opacity: 0.6; }
polyline.chosen { stroke-width: 3; stroke-linecap: round; opacity: 1; }
circle { fill: var(--tone); stroke: var(--sheet); stroke-width: 2; }
text { fill: var(--over); font-size: 12px; }
