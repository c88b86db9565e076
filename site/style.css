@import "stet/look";

@palette { color: #2f6b45; gray: warm }

:root {
  --font-heading: "Iowan Old Style", "Palatino Linotype", Palatino, Georgia, serif;
  --paper: light-dark(#f4f0e6, #171613);
  --sky: light-dark(#e9f3f6, #1c2630);
  --lawn: light-dark(#8fb872, #16240f);
  --turf: light-dark(#5d9444, #5f9a4a);
  --soil: light-dark(#dcc7a6, #3a2e22);
  --wood: light-dark(#ecc68c, #c19a63);
  --grain: light-dark(#d6a866, #a57e49);
  --timber: light-dark(#6e4623, #e0b57e);
  --concrete: light-dark(#b4b1a9, #6c6a65);
  --gate: light-dark(#24707f, #58b3c4);
  --pin: light-dark(#7a3fb5, #c39bf0);
  --alarm: light-dark(#cc2f26, #e0453b);
  --chosen: light-dark(#1557e0, #7fb0ff);
}

/* The frame. The sizes in state/screen.stet follow these. */

html, body { background: var(--paper) }
.planner { max-width: 1700px; margin: 0 auto; padding: 0 16px 32px }
.planner > main { display: grid; grid-template-columns: minmax(0, 1fr) 340px; gap: 12px }

.top-bar { display: flex; align-items: center; gap: 4px; min-height: 54px }
.top-bar h1 { display: flex; align-items: center; gap: 8px; margin: 0 auto 0 0; font-size: 1.4rem }
.top-bar h1 svg { flex: none; color: var(--primary-text) }

.sheet { background: var(--card); border: 1px solid var(--border); border-radius: 12px; overflow: hidden }
.sheet > header { display: flex; align-items: center; justify-content: space-between; gap: 12px; min-height: 46px; padding: 5px 14px }
.sheet > header .segmented { min-width: 0; overflow-x: auto; flex-wrap: nowrap; white-space: nowrap }
.sheet h2 { margin: 0; font-family: var(--font-heading); font-size: 1.2rem; white-space: nowrap }

/* The side view. */

.side-view { grid-column: 1 / -1 }
.captions { display: flex; flex: none; flex-wrap: wrap; align-items: center; gap: 4px 12px; max-width: 100%; margin: 0 auto 0 0; font-size: 0.8125rem; color: var(--muted-foreground) }
.scroller { overflow-x: auto }
#side { display: block; max-width: none; background: var(--sky); user-select: none }
#side text { font-size: 10.5px; text-anchor: middle; fill: var(--foreground) }
.soil { fill: var(--soil) }
.turf { fill: none; stroke: var(--turf); stroke-width: 3; stroke-linejoin: round; translate: 0 1.5px }
.wood { fill: var(--wood) }
.grain { fill: var(--grain) }
.root-ball ellipse { fill: var(--timber); opacity: 0.14 }
.root-ball path { fill: none; stroke: var(--timber); stroke-width: 1.4; stroke-linecap: round; opacity: 0.7; vector-effect: non-scaling-stroke }
.run-heading path { fill: none; stroke: var(--muted-foreground); opacity: 0.6 }
#side .run-heading text { font-size: 11.5px; font-weight: 600 }
.daylight { fill: none }
.daylight.unsafe { fill: var(--alarm) }
.daylight.boarded { fill: var(--timber); opacity: 0.75 }
.sill { fill: var(--timber); stroke: var(--wood); stroke-width: 0.75 }
#side .panel rect { fill: url(#boards); stroke: var(--grain); stroke-width: 1.5 }
#side .panel text { fill: #2e1c0a; stroke: var(--wood); stroke-width: 4; paint-order: stroke }
#side .gate rect { fill: var(--gate); fill-opacity: 0.3; stroke: var(--gate); stroke-width: 2.5 }
.brace { stroke: var(--gate); stroke-width: 2.5 }
.concrete { fill: var(--concrete) }
.in-roots .concrete { fill: var(--alarm) }
.timber { fill: var(--timber) }
.pin-head { fill: var(--pin) }
#side .corner text { font-size: 12px; font-weight: 700 }
.flag, .dog { pointer-events: none }
.flag rect { fill: var(--alarm) }
#side .flag text { fill: white; font-weight: 700 }
.dog { fill: #fffaf0; stroke: #3b2512; stroke-linejoin: round }
.dog .patch { fill: #8a4f1f; stroke: none }
.dog .nose { fill: #2a1a0c; stroke: none }

/* The plan view. */

.map { position: relative }
.hint { position: absolute; top: 8px; left: 8px; max-width: calc(100% - 16px); margin: 0; padding: 3px 10px; border-radius: 12px; font-size: 0.8125rem; background: color-mix(in srgb, var(--card) 85%, transparent); pointer-events: none }
.hint.refused { background: var(--alarm); color: white }
.zoom { position: absolute; right: 10px; bottom: 10px; display: grid; gap: 4px }
#yard { display: block; width: 100%; background: var(--lawn); touch-action: none; user-select: none }
#yard text { font-size: 12px; text-anchor: middle; fill: var(--foreground) }
#yard .caption { font-size: 10.5px; text-anchor: start; opacity: 0.8 }
#yard polyline { fill: none }
#yard.placing { cursor: crosshair }
#yard.placing g { pointer-events: none }
#yard:focus-visible { outline-offset: -2px }
.crosshair { display: none; stroke: var(--chosen); stroke-width: 2 }
.placing:focus-visible .crosshair { display: inline }
.next-run polyline { stroke: var(--chosen); stroke-width: 2.5; stroke-dasharray: 6 5 }
.contour { fill: light-dark(#fffde6, #5c7a42); fill-opacity: 0.11 }
.contour.level { fill-opacity: 0.45 }
.grid { fill: url(#grid) }
.grid-line { fill: none; stroke: var(--foreground); opacity: 0.14 }
.roots { fill: var(--timber); fill-opacity: 0.13; stroke: var(--timber); stroke-opacity: 0.6; stroke-dasharray: 4 4 }
.crown { fill: #3f7d3e }
.treetop { fill: #5b9b50 }
.target { stroke: transparent; stroke-width: 18; stroke-linecap: round }
.rails { stroke: light-dark(#a9743a, #b98f58); stroke-width: 4.5 }
.gateway { stroke: var(--sky); stroke-width: 5 }
.leak { stroke: var(--alarm); stroke-width: 6 }
.sweep { fill: var(--gate); fill-opacity: 0.2; stroke: var(--gate); stroke-dasharray: 3 3 }
.blocked { fill: var(--alarm); opacity: 0.55 }
.leaf { stroke: var(--gate); stroke-width: 4.5; stroke-linecap: round }
.halo { fill: transparent }
.halo.in-roots { fill: var(--alarm) }
#yard .timber, #yard .pin-head { stroke: var(--card); stroke-width: 1.5 }
#yard .run text { font-weight: 600 }
#yard .letter { fill: var(--card); font-weight: 700 }
.stake, .height-tag rect { fill: var(--card); stroke: var(--input); stroke-width: 0.75 }
.new-spot :is(.stake, rect) { stroke: var(--chosen); stroke-width: 1.5; stroke-dasharray: 3 2 }
#yard .height-tag text { font-size: 11px }

/* What can be selected, in either drawing. */

g[role=button] { cursor: grab; outline: none }
g[role=button]:is(.run, .panel), #side g.corner { cursor: pointer }
#side :is(.gate, .post) { touch-action: none }
g[role=button]:hover .halo:not(.in-roots) { fill: color-mix(in srgb, var(--chosen) 25%, transparent) }
g[role=button]:hover .target { stroke: color-mix(in srgb, var(--chosen) 15%, transparent) }
:is(#yard, #side) g:is([aria-pressed=true], :focus-visible) {
  & :is(.halo, .roots), &.spot rect, &:is(.panel, .gate, .post) > rect { stroke: var(--chosen); stroke-width: 2.5; stroke-opacity: 1 }
  & .target { stroke: color-mix(in srgb, var(--chosen) 35%, transparent) }
}

/* The sidebar, which takes its height from the plan view beside it. */

.sidebar { contain: size; display: flex; flex-direction: column; overflow-y: auto }
.sidebar > section { display: grid; gap: 10px; align-content: start; padding: 12px 14px; outline: none }
.sidebar p { margin: 0; font-size: 0.875rem; color: var(--muted-foreground) }
.inspector { border-bottom: 1px solid var(--border); box-shadow: inset 3px 0 var(--chosen) }
.inspector > header { display: flex; align-items: center; margin: -4px -6px -4px 0 }
.inspector h2 { margin-right: auto }
.inspector .fields > button { align-self: end }
.checkup { min-height: 90px; overflow-y: auto }
.checkup h2 { display: flex; gap: 8px; font-size: 1.1rem; white-space: normal; overflow-wrap: anywhere }
.checkup h2 svg { flex: none }
.checkup .caveat { color: var(--foreground) }
.offers { display: grid; gap: 4px }
.offers:empty { display: none }
.problems { display: grid; gap: 6px; margin: 0; padding: 0; list-style: none }
.problems:empty { display: none }
.problems li { display: grid; grid-template-columns: 1fr auto; gap: 2px 8px; align-items: center; margin: 0; padding: 8px 10px; border-radius: 8px; background: var(--destructive-soft) }
.problems .doubt { background: var(--warning-soft) }
.problems li > :first-child { grid-column: 1 / -1; justify-self: start }
.problems .small { background: var(--card) }
.totals { display: flex; justify-content: space-between; gap: 8px; margin: auto 0 0; padding: 8px 14px; border-top: 1px solid var(--border); background: var(--muted) }
.totals > div { display: block }
.totals dt { font-size: 0.75rem; color: var(--muted-foreground) }
.totals dd { margin: 0; font-weight: 600; font-variant-numeric: tabular-nums }

/* The comparison and the lists. */

.ways { margin-bottom: 12px }
.ways .topic { padding: 0 14px 14px }
.choice { display: flex; flex-wrap: wrap; align-items: center; gap: 4px 8px; padding-block: 4px }
.choice button { min-width: 7.5rem }

.lists > [role=tablist] { margin: 0 14px }
.lists > [role=tabpanel] { margin: 0; padding: 8px 14px 14px }
.topic > p { margin: 10px 0 0; font-size: 0.875rem; color: var(--muted-foreground) }
.topic > .bottom-line { font-weight: 600; text-align: end; color: var(--foreground) }
.topic :is(tr, th) { --row-background: var(--card); background: var(--card) }
.topic td.wrap { padding-block: 8px }
.measurement { white-space: nowrap }
.topic td:first-child { font-weight: 600 }
.topic :is(th, td):first-child { text-align: start }

@media screen {
  .print-only { display: none }
}

/* Forms. */

.settings { align-self: start }
.settings .fields { padding: 0 14px 14px }
.fields { display: grid; grid-template-columns: 1fr 1fr; gap: 10px }
.fields label { min-width: 0; gap: 3px; font-size: 0.8125rem }
.fields > :is(.segmented, small, p, .whole-row) { grid-column: 1 / -1 }
.fields .whole-row { gap: 8px }
.fields .segmented { width: 100% }
.fields .segmented button { flex: 1 }

.help li { margin-bottom: 8px }

@media screen and (max-width: 899px) {
  .planner > main { grid-template-columns: minmax(0, 1fr) }
  .sidebar { contain: none }
}

@media screen and (max-width: 680px) {
  .top-bar { flex-wrap: wrap; padding: 10px 0 }
  .top-bar h1 { width: 100% }
  .top-bar [aria-label=Redo] { margin-right: auto }
  .yard-view > header { padding: 5px }
  .yard-view h2 { display: none }
  .tools { flex: 1 }
  .tools button { flex: 1; flex-direction: column; gap: 0; height: auto; padding: 4px 0; font-size: 0.7rem }
  .hint { font-size: 0.75rem }
  .zoom { grid-auto-flow: column; bottom: 26px }
  .side-view > header { flex-wrap: wrap; gap: 6px; padding-block: 8px }
  .topic td.wrap { grid-column: 1 / -1; padding-block: 0 }
  .topic td + td.wrap { flex-basis: 100% }
}

@media print {
  :root { color-scheme: light }
  html, body { background: white }
  .planner { padding: 0 }
  .planner > main { display: block }
  .sheet { margin-bottom: 12px; break-inside: avoid; print-color-adjust: exact }
  .lists { break-inside: auto; overflow: visible; border: none }
  .sidebar { contain: none }
  #side { width: 100% !important }
  #yard { max-height: 11cm }
  .topic h3 { margin-top: 20px; break-after: avoid }
  .topic :is(tr, td) { height: auto; padding-block: 2px }
  .planner button:not(.plain, th button, .choice button), .segmented, .hint, .captions .badge, .welcome, [role=tablist], .inspector, .new-spot, .settings, .toasts { display: none }
}
