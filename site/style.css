@import "stet/look";

@palette { color: #e9b45c; gray: cool }

:root {
  --font-heading: "Iowan Old Style", "Palatino Linotype", Palatino, Georgia, serif;
}

body { margin: 0 }

.game {
  --zenith: #0d1430;
  --dusk: #27305a;
  --horizon: #8a5670;
  --trees: #262647;
  --ground: #0d1022;
  --gold: #ffd27d;
  --rust: #f2866b;
  --ink: #f3ecdd;
  --faint: #b4b3c4;

  display: grid;
  grid-template: minmax(0, 1fr) / minmax(0, 1fr) 22rem;
  height: 100dvh;
  max-width: none;
  margin: 0;
  padding: 0;
  background: var(--ground);
  color: var(--ink);
}

/* The stage */

.stage { display: block; width: 100%; height: 100%; max-width: none }

.stage { user-select: none; -webkit-user-select: none }
.stage.playing { cursor: grab; touch-action: none }
.stage.held { cursor: grabbing }

.zenith { stop-color: var(--zenith) }
.dusk { stop-color: var(--dusk) }
.horizon { stop-color: var(--horizon) }
.ground { stop-color: var(--ground) }
.stars { stroke: #fff; stroke-width: 24; stroke-linecap: round; opacity: 0.55 }
.halo { fill: #fff; opacity: 0.025 }
.far-trees { fill: color-mix(in srgb, var(--trees) 70%, var(--horizon)) }
.near-trees { fill: color-mix(in srgb, var(--trees) 55%, var(--ground)) }

.loose { --bone: #d9c8a2; --sheen: #fbf3dd; --coat: #b08a62; --body: #8f6d4e; --pale: #e3cfb0 }
.fixed { --bone: #a45f38; --sheen: #cf8753; --coat: #7a4630; --body: #5e3526; --pale: #b98a68 }

.bone { fill: var(--bone) }
.sheen { fill: var(--sheen) }
.loose .new-tine { --bone: #b9d688; --sheen: #e6f7c0 }
.fixed .new-tine { --bone: #6f9440; --sheen: #9cbf5c }

.stag .body { fill: var(--body) }
.stag .coat { fill: var(--coat) }
.stag .pale { fill: var(--pale) }
.stag .nose { fill: #211519 }
.stag .white { fill: #f6efe2 }
.stag .line { fill: none; stroke: #211519; stroke-width: 3.5; stroke-linecap: round }

.contact { fill: #ff5d3a; fill-opacity: 0.35; stroke: #ffb08f; stroke-width: 16 }

.knob { cursor: ew-resize; fill: none; stroke: var(--gold); stroke-linecap: round; stroke-linejoin: round }
.knob .track { stroke-width: 30; stroke-dasharray: 0 80 }
.knob .arrow { stroke-width: 34 }
.knob circle { fill: var(--gold); stroke-width: 220; stroke-opacity: 0.14 }
.knob:hover circle { stroke-opacity: 0.3 }
.knob text { fill: #2a1c08; stroke: none; font-size: 190px; font-weight: 700; text-anchor: middle }
