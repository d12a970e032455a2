/* The colors of the office and all that's in it. */

.stage { position: relative; user-select: none; -webkit-user-select: none }
.backdrop, .scene { display: block; width: 100% }
.scene { position: absolute; inset: 0; will-change: transform }

.wall { fill: var(--teal) }
.ray { fill: #296565 }
.halo { fill: #e9c566; stroke: #e9c566; stroke-width: 14; stroke-dasharray: 5 6.73 }
.sky { fill: #4d8783 }
.towers { fill: #33696a }
.sash { fill: none; stroke: #1b4749; stroke-width: 6 }
.wainscot { fill: #1b4749 }
.panel { fill: none; stroke: #27595b; stroke-width: 3 }
.rail { stroke: #14383b; stroke-width: 8 }
.boards { fill: #8c5a2e }
.seam { stroke: #734722; stroke-width: 2 }
.limelight { fill: #bf8a43 }
.cornice { fill: #14383b }
.dentils { stroke: #14383b; stroke-width: 10; stroke-dasharray: 12 12 }
.calendar .sash { stroke-width: 2 }
.calendar rect { fill: #9fb8a4 }
.calendar text { fill: #14383b; font-weight: bold; text-anchor: middle }

.inked { stroke: var(--ink); stroke-width: 2.5; stroke-linejoin: round; stroke-linecap: round }
.fine { stroke-width: 1.6 }
.line { fill: none }
.paper { fill: var(--paper) }
.wood { fill: #c47f36 }
.brass { fill: var(--gold) }
.iron { fill: #3b3a46 }
.pewter { fill: #c9cbc6 }
.leather { fill: #6b3524 }
.coat { fill: #272838 }
.shirt { fill: #a9c6d8 }
.skin { fill: #efbf94 }
.cloth { fill: #c3d3cb }
.baize { fill: #58b06e }
.glass { fill: #d9f2ee44 }
.hem { stroke: var(--teal); stroke-width: 5; stroke-dasharray: 0 10 }
.glint { fill: none; stroke: #fff7; stroke-width: 4 }
.sleeve { fill: none; stroke: var(--ink); stroke-width: 19 }
.pupils { stroke-width: 5 }
.cord { fill: none; stroke: #c99a4a; stroke-width: 3 }
.bentwood-edge { fill: none; stroke-width: 13 }
.bentwood { fill: none; stroke: #c47f36; stroke-width: 8 }
.cogs { fill: none; stroke-width: 10; stroke-dasharray: 8 6.66; stroke-linecap: butt }
.lamplight { fill: #ffe58a33; stroke: none }
.noise { fill: var(--paper); stroke: none; font-size: 24px; font-style: italic; text-anchor: middle }

.tape path { fill: none; stroke-linejoin: round }
.tape .edge { stroke: #3a3026; stroke-width: 16 }
/* The round ends hide the joins between yards. */
.tape .strip { stroke: var(--paper); stroke-width: 13.5; stroke-linecap: round }
.tape text { fill: #2b2a4a; font: bold 12px var(--font-tape); letter-spacing: 1px; text-anchor: middle; text-rendering: geometricPrecision }
.fatal .edge { stroke: #ffd96a; stroke-width: 21 }
.fatal .strip { stroke: #e01e12; stroke-width: 16; stroke-linecap: butt }
.fatal text { fill: #fff }

.rigging .scene { touch-action: none }
.rigging.can-grab { cursor: grab }
.rigging.can-grab:active { cursor: grabbing }
.to-come, .shortfall, .pull { fill: none; stroke-linecap: round; stroke-linejoin: round }
.to-come { stroke: #fdf5dc99; stroke-width: 4; stroke-dasharray: 0 11 }
.shortfall { stroke: #ff9a7a; stroke-width: 3; stroke-dasharray: 10 10 }
.pull { stroke: #ffd96a; stroke-width: 5; stroke-dasharray: 14 10 }
.handle { outline: none; opacity: 1; cursor: inherit }
.focus-ring { fill: transparent }
.handle:focus-visible .focus-ring { stroke: #fff; stroke-width: 4 }
.free-hook { fill: var(--ink); stroke: var(--paper); stroke-width: 4 }
.gauge-track { fill: var(--ink) }
.gauge { fill: none; stroke: #ffd96a; stroke-width: 4.5 }
.gauge.strained { stroke: #ff5a3c }
.mark { fill: none; stroke-linejoin: round }
.overloaded .mark-edge { stroke: var(--paper); stroke-width: 4 }
.overloaded .mark-ink { fill: #ff5a3c }
.doubtful .mark-edge { stroke: var(--ink); stroke-width: 10 }
.doubtful .mark-ink { stroke: #ffd96a; stroke-width: 6 }
.turn { fill: var(--paper); font: bold 15px var(--font-tape); text-anchor: middle; letter-spacing: -1px }
