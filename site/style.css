@import "stet/look";

/* Cassava-leaf green, on the warm grays of dry soil. */
@palette { color: #3f7326; gray: warm }

:root { --font-heading: Georgia, "Noto Serif", "DejaVu Serif", serif }

/* Signing in */
.doorway { display: grid; min-height: 100dvh; grid-template-columns: 1fr 1fr }
.doorway > aside { display: grid; align-content: center; gap: 1rem; padding: clamp(1.5rem, 6vw, 6rem); font-size: 1.15rem; color: #f4f1e4; background: linear-gradient(160deg, #23451a 35%, #6b3d1c) }
.doorway > aside > p { margin: 0 }
.doorway > aside > svg { width: 3rem; height: 3rem; color: #bfdc8f }
.doorway > main { place-self: center; width: 100%; max-width: 27rem; padding: 1.5rem }
.app-name { font: 600 clamp(1.6rem, 4vw, 3rem) / 1.1 var(--font-heading) }
.sign-in { width: 100%; max-width: 24rem; margin-inline: auto }
.signed-out { visibility: hidden }
.sign-in-again { width: 26rem; border: 0; background: none; box-shadow: none }
.sign-in-again[open] { display: grid; gap: 1rem }
.sign-in-again > .row { order: -1 }
.sign-in-again::backdrop { background: var(--background) }
fieldset[name=code] { display: contents }

@media (width < 48rem) {
  .doorway { grid-template: auto 1fr / 1fr }
  .doorway > aside { gap: .5rem; font-size: 1rem }
  .doorway > main { align-self: start }
}

/* The frame */
.account { display: flex; align-items: center; gap: .5rem; color: inherit; text-decoration: none; line-height: 1.2 }
.account small { display: block; color: var(--muted-foreground) }
.refusal { font-size: 1.25rem }

/* Cards and forms */
.cards { display: grid; grid-template-columns: repeat(auto-fill, minmax(min(20rem, 100%), 1fr)); gap: 1rem; margin: 0; padding: 0; list-style: none }
.cards > li { position: relative; margin: 0; align-content: start; overflow-wrap: anywhere }
.form-page { max-width: 36rem }
.variety-fields { gap: .5rem }
.variety-field { display: grid; grid-template-columns: 1fr auto; gap: .5rem; align-items: start }
.variety-field input { width: 100% }
.variety-list { display: flex; flex-wrap: wrap; gap: .25rem 1rem; margin: 0; padding: 0; list-style: none }
.variety-list > li { margin: 0 }
.card-link { color: inherit; text-decoration: none }
.card-link::after { content: ""; position: absolute; inset: 0 }
.cards > li:has(.card-link):hover { border-color: var(--primary) }
.field-pair { display: grid; grid-template-columns: repeat(auto-fit, minmax(min(9rem, 100%), 1fr)); gap: 1rem; align-items: start }
.person-field { display: grid; gap: .35rem }
.person-field input { width: 100% }
.refused-farm { display: grid; grid-template-columns: minmax(0, 1fr) auto; align-items: center; gap: .75rem; overflow-wrap: anywhere }
.refused-farm > p { margin: 0 }
.reassigned { display: grid; grid-template-columns: minmax(0, 1fr); gap: .25rem }
/* This comes and goes, so it mustn't move the fields. */
.sending { position: absolute; inset-block-start: .5rem; inset-inline-end: 1rem }
.meter { display: grid; gap: .35rem; min-width: 13rem }
.meter progress { width: 100% }

/* The varieties' names are much wider than their figures. */
.farm-table th, .farm-table th * { white-space: normal }

/* A farm's plots */
.back { display: inline-flex; align-items: center; gap: .25rem; justify-self: start; text-decoration: none }
hgroup:has(.whereabouts), .coverage { overflow-wrap: anywhere }
.whereabouts a { white-space: nowrap }
.typed { white-space: pre-line; overflow-wrap: anywhere }
.figure { font-size: 1.75rem; font-weight: 600; line-height: 1.1; font-variant-numeric: tabular-nums }
.figure small { font-size: .9rem; font-weight: 400; color: var(--muted-foreground) }
.plots { align-items: start }
.cards > li > header { display: flex; align-items: center; justify-content: space-between; gap: .5rem; min-height: 2rem; margin: 0; flex-wrap: nowrap }
.plot { --gap: .5rem }
.summary { display: grid; gap: .2rem }
.summary > p { margin: 0 }
.standing { max-width: none }
.choices { display: grid; grid-template-columns: repeat(3, auto); gap: .35rem }
.choices > :not(label) { grid-column: 1 / -1; order: 1 }
.choices > label { display: flex; justify-content: center; gap: .35rem; padding: .55rem .4rem; border: 1px solid var(--border); border-radius: var(--radius); white-space: nowrap; cursor: pointer }
.choices > label:has(:checked) { border-color: var(--primary); background: var(--selected) }
.plot .field-pair { grid-template-columns: 1fr 1fr }
.plot-list { display: grid; grid-template-columns: 1fr auto; align-items: baseline; gap: .2rem 1rem; margin: 0 }
.plot-list dt { font-weight: 400 }
.plot-list small { display: inline }
.plot-list dd { margin: 0; text-align: end; font-variant-numeric: tabular-nums }

/* Checks */
.checks p, .questions p { margin: 0 }
.questions > li { --gap: .5rem }
/* A unit that's wrong everywhere can put thousands of plots on the list. */
.checks > li:nth-child(n + 50) { content-visibility: auto; contain-intrinsic-size: auto 22rem }
.checks .badge { flex: none }
.question { display: grid; grid-template-columns: auto minmax(0, 1fr); align-items: baseline; gap: .3rem .75rem; margin: 0; padding: .6rem .75rem; border-radius: var(--radius); background: var(--muted); font-size: .9rem }
.question > dt { font-weight: 400; color: var(--muted-foreground) }
.question > dd { margin: 0 }

/* The varieties' colors, by their position in the trial */
.series-0 { --series: light-dark(#c4510a, #f58b45) }
.series-1 { --series: light-dark(#1668b5, #62adf2) }
.series-2 { --series: light-dark(#15805a, #48c99a) }
.series-3 { --series: light-dark(#8a4fb8, #c497ea) }
.series-4 { --series: light-dark(#c2346c, #f27fab) }
.series-5 { --series: light-dark(#8f7300, #dfc243) }
.series-6 { --series: light-dark(#0b8494, #58d0de) }
.series-7 { --series: light-dark(#5c554e, #bdb5ab) }
.mark { fill: var(--series) }
.variety-tag { display: inline-flex; align-items: center; gap: .35em }
.variety-tag > svg { flex: none; width: .95em; height: .95em }

/* Results */
.trial-panel { gap: 1.25rem }
.leaders { grid-template-columns: repeat(auto-fit, minmax(min(20rem, 100%), 1fr)) }
.leaders > li { --gap: .4rem; border-top: 3px solid var(--series) }
.leaders h2 { font: 500 1rem var(--font-sans); color: var(--muted-foreground) }
.leaders .figure { display: flex; flex-wrap: wrap; gap: .25rem 1rem; font-family: var(--font-heading) }
.row:has(> .coverage) > select { width: auto }
.chart-card { display: grid; gap: 1.5rem }
.chart-card > aside { display: grid; align-content: start; gap: 1.5rem }
.chart-card h3 { font-size: .95rem }
.chart-card input { width: 100% }
.ranking, .crossings { display: grid; gap: .5rem; margin: 0; padding: 0; list-style: none }
.ranking > li, .crossings > li { display: grid; grid-template-columns: 1fr auto; gap: .15rem .5rem; margin: 0 }
.ranking .bar { grid-column: 1 / -1; height: .3rem; border-radius: 1rem; background: var(--series) }
.crossings { gap: .3rem; font-size: .85rem }

@media (width >= 64rem) {
  .chart-card:has(> aside) { grid-template-columns: minmax(0, 1fr) 19rem }
  .chart-card > aside { padding-inline-start: 1.5rem; border-inline-start: 1px solid var(--border) }
}

/* A main column, with a narrower one beside it */
.beside { display: grid; gap: 1.25rem; align-items: start }

@media (width >= 60rem) {
  .beside { grid-template-columns: minmax(0, 3fr) minmax(0, 2fr) }
}

/* People. A name is clipped to its one line, and an address wraps, so no name can hide one. */
.person { display: grid; grid-template-columns: minmax(0, 1fr); line-height: 1.35 }
.person > .name { overflow: hidden; white-space: nowrap; text-overflow: ellipsis; text-align: left }
.address { font-size: .9rem; font-weight: 600; white-space: normal; overflow-wrap: anywhere }
.people-list .person { flex: 1; contain: inline-size }
.people-list [role=option] { flex: none; padding-block: .45rem; border-bottom: 1px solid var(--border); border-radius: 0 }

/* Handing over farms */
dialog:has(.handover) { overflow-wrap: anywhere }
dialog > h2:focus { outline: none }
.farm-list { display: grid; gap: .25rem }
.farm-list > h3 { margin: 0; font-size: inherit }
.farm-list > ul { columns: 7rem 2; margin: 0; padding: 0 }
.farm-list li { margin: 0 0 .1rem 1.1rem; break-inside: avoid }
.staying h3 { font-weight: 500 }
.staying { --gap: .6rem; padding: .6rem .75rem; border-radius: var(--radius); background: var(--muted) }
