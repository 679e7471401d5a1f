.legend { display: flex; flex-wrap: wrap; gap: .4rem }
.chart { display: grid; padding-inline: 2rem 6.5rem }
.canvas { position: relative; height: clamp(17rem, 42vw, 27rem); margin-block: .75rem 1.75rem }
.canvas svg { overflow: visible }
.canvas > svg { display: block; width: 100%; height: 100% }
text { fill: var(--muted-foreground); font-size: .8rem }
.y-tick { text-anchor: end }
.x-tick { text-anchor: middle }
.y-title { margin-inline-start: -2rem; color: var(--muted-foreground) }
.x-title { display: flex; justify-content: space-between; gap: .5rem; color: var(--muted-foreground) }
.rule { stroke: var(--border) }
.baseline { stroke: var(--input) }
.par { stroke: var(--input); stroke-dasharray: 2 5; stroke-linecap: round }
.marker { stroke: var(--primary); stroke-width: 10; opacity: .13 }
.series { transition: opacity .15s }
.faded, .faded-line { opacity: .13 }
.fitted { stroke: var(--series); stroke-width: 2.25; stroke-linecap: round; pointer-events: none }
.dot > :global(path) { fill-opacity: .6; stroke: transparent; stroke-width: 6; scale: .85 }
.dot > :global(path:hover) { fill-opacity: 1; scale: 1.4 }
.dot > .failed { fill: var(--background); fill-opacity: 1; stroke: var(--series); stroke-width: 2 }
.crossing { fill: transparent; stroke: var(--foreground); stroke-width: 1.5 }

/* The marks are paled as one layer, so a heap of them is no darker than one. */
.crowded .marks { opacity: .33 }
.crowded.picking .marks { opacity: .55 }
.crowded .dot > :global(path:not(:hover, .failed)) { fill-opacity: 1; scale: .6 }
.crowded .crossing { r: 5px; stroke-width: 1 }

.line-label { position: absolute; width: 6.5rem; padding-inline-start: .75rem; translate: 0 -50%; overflow: hidden; font-size: .8rem; font-weight: 600; color: var(--series); white-space: nowrap; text-overflow: ellipsis }
.leader-band { position: relative; height: 2.75rem; margin: .6rem 0 0; padding: 0; list-style: none }
.leader-band > li { position: absolute; inset-block: 0; display: grid; grid-template-columns: minmax(0, 1fr); align-content: center; margin: 0; border-top: 4px solid var(--series); background: color-mix(in srgb, var(--series) 14%, transparent); font-size: .85rem; line-height: 1.2; text-align: center }
.leader-band strong { overflow: hidden; white-space: nowrap; text-overflow: ellipsis }

/* Figures that don't fit wrap below the empty ::before, out of sight. A screen reader still has them. */
.leader-band small { display: flex; flex-wrap: wrap; justify-content: center; height: 1.2em; overflow: hidden; line-height: 1.2; overflow-wrap: anywhere }
.leader-band small::before { content: ""; height: 100% }

@media (width < 48rem) {
  .chart { padding-inline: 1.75rem .5rem }
  .y-title { margin-inline-start: -1.75rem }
  .line-label { display: none }
  .crowded .marks { opacity: .2 }
  .crowded .fitted { stroke-width: 1.5 }
  .crowded .crossing { r: 3.5px; stroke-width: .75 }
}
