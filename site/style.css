@import "stet/look";

@palette { color: #e9b45c; gray: cool }

:root {
  --font-heading: "Iowan Old Style", "Palatino Linotype", Palatino, Georgia, serif;
}

body { margin: 0 }

.game {
  --zenith: #0d1430;
  --dusk: #27305a;
  --horizon: #8a5670;
  --trees: #262647;
  --ground: #0d1022;
  --raised: #171c36;
  --gold: #ffd27d;
  --rust: #f2866b;
  --ink: #f3ecdd;
  --faint: #b4b3c4;

  display: grid;
  grid-template: minmax(0, 1fr) / minmax(0, 1fr) 22rem;
  height: 100dvh;
  max-width: none;
  margin: 0;
  padding: 0;
  background: var(--ground);
  color: var(--ink);
}

/* The evening's colors go round with the seasons. */
.game.sky-2 { --zenith: #08202b; --dusk: #17454f; --horizon: #7f8f62; --trees: #14323a }
.game.sky-3 { --zenith: #1a1029; --dusk: #40244b; --horizon: #b0603f; --trees: #2e1b35 }
.game.sky-0 { --zenith: #0a1526; --dusk: #213a5c; --horizon: #7f9ab8; --trees: #233753 }

/* The stage */

.stage { display: block; width: 100%; height: 100%; max-width: none }

.stage { user-select: none; -webkit-user-select: none }
.stage.playing { cursor: grab; touch-action: none }
.stage.held { cursor: grabbing }

.zenith { stop-color: var(--zenith) }
.dusk { stop-color: var(--dusk) }
.horizon { stop-color: var(--horizon) }
.ground { stop-color: var(--ground) }
.stars { stroke: #fff; stroke-width: 24; stroke-linecap: round; opacity: 0.55 }
.halo { fill: #fff; opacity: 0.025 }
.far-trees { fill: color-mix(in srgb, var(--trees) 70%, var(--horizon)) }
.near-trees { fill: color-mix(in srgb, var(--trees) 55%, var(--ground)) }

.loose { --bone: #d9c8a2; --sheen: #fbf3dd; --coat: #b08a62; --body: #8f6d4e; --pale: #e3cfb0 }
.fixed { --bone: #a45f38; --sheen: #cf8753; --coat: #7a4630; --body: #5e3526; --pale: #b98a68 }

.antler { animation: appear 0.6s }
@keyframes appear { from { opacity: 0 } }

.bone { fill: var(--bone) }
.sheen { fill: var(--sheen) }
.loose .new-tines { --bone: #12b84f; --sheen: #3df07d }
.glow { fill: none; stroke: var(--sheen); stroke-width: 120; stroke-linejoin: round; opacity: 0.16 }
.fixed .new-tines { --bone: #6f9440; --sheen: #9cbf5c }

.stag .body { fill: var(--body) }
.stag .coat { fill: var(--coat) }
.stag .pale { fill: var(--pale) }
.stag .nose { fill: #211519 }
.stag .white { fill: #f6efe2 }
.stag .line { fill: none; stroke: #211519; stroke-width: 3.5; stroke-linecap: round }

.ghost-antler { fill: #7fd8ff; opacity: 0.6; animation: appear 0.3s }

.contact { fill: #ff5d3a; fill-opacity: 0.35; stroke: #ffb08f; stroke-width: 16 }

.knob { cursor: ew-resize; fill: none; stroke: var(--gold); stroke-linecap: round; stroke-linejoin: round }
.knob .track { stroke-width: 30; stroke-dasharray: 0 80 }
.knob .arrow { stroke-width: 34 }
.knob circle { fill: var(--gold); stroke-width: 220; stroke-opacity: 0.14 }
.knob:hover circle { stroke-opacity: 0.3 }
.knob text { fill: #2a1c08; stroke: none; font-size: 190px; font-weight: 700; text-anchor: middle }

.trace { fill: none; stroke: var(--gold); stroke-width: 26; stroke-linecap: round; stroke-dasharray: 0 70 }
.tip { fill: none; stroke: var(--gold); stroke-width: 2.5px; vector-effect: non-scaling-stroke; pointer-events: none }
.here { fill: #fff; stroke: var(--gold); stroke-width: 3px; vector-effect: non-scaling-stroke; pointer-events: none }

/* The panel */

aside {
  display: flex;
  flex-direction: column;
  gap: 0.9rem;
  padding: 1.2rem 1.5rem 1rem;
  overflow-y: auto;
  outline: none;
}

aside :is(h1, p, dl, dd, figure) { margin: 0 }
h1 { font-size: 2.1rem; font-weight: 600; line-height: 1.1 }
aside .season { margin-top: 0.3rem; color: var(--gold); font: italic 1.15rem var(--font-heading) }
[role=status] { font-size: 1rem; line-height: 1.5 }
.faint, figcaption, aside dt { color: var(--faint) }

.next { min-height: 2.75rem; flex: none }
.onward { display: flex; flex-wrap: wrap; gap: 0.5rem }
.onward .next { flex: auto; padding-inline: 0.5rem }
.unsaved { display: grid; gap: 0.6rem; flex: none }
.searching { display: flex; align-items: center; gap: 0.6rem }

aside footer { display: grid; grid-template-columns: 1fr auto; align-items: center; gap: 0.8rem 1rem; margin-top: auto; font-size: 0.8rem }

.book { grid-column: 1 / -1; display: grid; gap: 0.4rem }
.total { color: var(--gold); font: italic 1.05rem var(--font-heading) }
.record { display: grid; grid-template-columns: repeat(5, minmax(0, 1fr)); gap: 0.3rem; margin: 0; padding: 0; list-style: none }
.record li { margin: 0 }
.record button { display: grid; grid-template-columns: auto auto; justify-content: space-between; align-items: baseline; gap: 0; width: 100%; padding: 0.15rem 0.2rem; border-radius: 0.5rem; font-size: 0.8rem; line-height: 1.2 }
.record [aria-current=true] { box-shadow: inset 0 0 0 1.5px var(--gold) }
.numeral { font-weight: 700 }
.record svg { grid-column: 1 / -1; height: auto; width: 100% }

aside button:not(.primary, [aria-pressed=true]) { background: #242a4a }
aside button:not(.primary, [aria-pressed=true], :disabled):hover { background: #323a63 }

.controls { display: flex; flex-wrap: wrap; gap: 0.5rem }
.controls button { flex: auto; min-height: 2.75rem; padding-inline: 0.5rem; touch-action: manipulation }
.controls .twist { flex-basis: calc(50% - 0.25rem) }

.how { display: grid; grid-template-columns: auto 1fr; gap: 0.4rem 1rem; line-height: 1.4 }
.how dt { color: var(--gold); font-weight: 600 }
.how dd { color: var(--faint) }
.fingers { display: none }

.figures { display: grid; grid-template-columns: repeat(3, auto); justify-content: space-between; gap: 0.5rem }
.figures dt { font-size: 0.8rem }
.figures dd { font: 1.6rem var(--font-heading) }

.travel { display: flex; justify-content: space-between; gap: 0.5rem }
.travel div { display: flex; align-items: baseline; gap: 0.5rem }
.travel dd { font: 1.3rem var(--font-heading); font-variant-numeric: lining-nums tabular-nums; white-space: nowrap }

.to-beat { margin-top: -0.6rem; color: var(--faint) }

.outcome { align-items: end }
.outcome div { display: block }
.outcome dt { font-size: 0.8rem }
.outcome .star-row { font-size: 1.9rem; line-height: 1 }

.verdict { display: flex; align-items: center; justify-content: space-between; gap: 0.5rem; min-height: 1lh }
.verdict strong { color: var(--gold) }

.star-row { color: var(--gold); font-family: var(--font-sans); white-space: nowrap }
.unearned { color: #7b7f9f }

.replay, .dead-ends { display: flex; align-items: center; gap: 0.75rem }
.replay input { flex: 1; min-width: 0 }
.dead-ends { flex-wrap: wrap; gap: 0.35rem }
.dead-ends span { margin-right: 0.3rem }
.dead-ends [aria-pressed=true] { background: var(--rust); color: #2a0f08 }

/* The map */

.map { display: block; width: 100%; aspect-ratio: 3 / 2; border-radius: 0.6rem; background: var(--raised) }
.map polyline { fill: none; stroke-linecap: round; stroke-linejoin: round; vector-effect: non-scaling-stroke }
.map .land { fill: #2c3052 }
.map .visited { stroke: #8e92b8; stroke-width: 1px }
.map .dead-end { stroke: var(--rust); stroke-width: 1.8px }
.map .escape { stroke: var(--gold); stroke-width: 2.6px }
.map text { font-size: 10px; font-weight: 700; text-anchor: middle }
.landmark { fill: var(--gold) }
.landmark text { fill: var(--ink); stroke: var(--raised); stroke-width: 3; paint-order: stroke }
.marker { cursor: pointer; fill: var(--rust) }
.marker.chosen circle { stroke: #fff; stroke-width: 2 }
.marker text { fill: #2a0f08 }
.marker.long text { font-size: 7px; translate: 0 -1px }
.leader { stroke: var(--ink); stroke-width: 0.8px; stroke-opacity: 0.55 }
.leader.to-label { stroke: var(--gold); stroke-opacity: 1 }
.pin { fill: var(--ink) }
.pin.chosen .leader { stroke: #fff; stroke-width: 2px; stroke-opacity: 1 }

.map .mover { fill: #d9c8a2; opacity: 0.3 }

aside figure { display: grid; grid-template-columns: 1fr auto; align-items: center; gap: 0.4rem 0.6rem }
figure .map { grid-column: 1 / -1 }
figcaption { margin: 0; font-size: 0.8rem }

.large-map { display: flex; flex-direction: column; gap: 0.6rem; width: calc(100vw - 1rem); height: calc(100dvh - 1rem); max-width: none; max-height: none; padding: 0.6rem; background: var(--ground); color: var(--ink) }
.large-map > * { margin: 0 }
.large-map .caption { display: flex; align-items: center; justify-content: space-between; gap: 1rem }
.large-map .viewer { position: relative; flex: 1; min-height: 0; border-radius: 0.6rem; background: var(--raised) }
/* The padding keeps the markers clear of the zoom buttons. */
.large-map .map { box-sizing: border-box; height: 100%; padding-bottom: 2.75rem; aspect-ratio: auto; overflow: visible }
.large-map .dead-ends { flex: none; max-height: 4.5rem; overflow-y: auto }

.key-tip::before { content: ""; display: inline-block; width: 0.55em; height: 0.55em; margin-right: 0.35em; border: 2px solid var(--gold); border-radius: 50% }
.key-escape { color: var(--gold) }
.key-dead-end { color: var(--rust) }

@media (pointer: coarse) {
  .keys { display: none }
  .fingers { display: inline }
}

@media (max-aspect-ratio: 1), (max-width: 40rem) {
  .game { grid-template: auto 1fr / minmax(0, 1fr); height: auto; min-height: 100dvh }
  .stage { height: min(68dvh, 112vw) }
  aside { box-sizing: border-box; width: min(100%, 34rem); margin-inline: auto; padding-top: 1rem }
  aside header { display: flex; flex-wrap: wrap; align-items: baseline; justify-content: space-between; gap: 0 1rem }
  h1 { font-size: 1.6rem }
}
