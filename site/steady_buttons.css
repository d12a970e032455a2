/* A press of Reset, Show me a way, Hint, My rig or Undo must leave all five where they are on the
   screen, as buttons.tests checks. Beside the stage, they stand at the foot of a panel whose height
   is fixed (wings.css). Under the stage, it takes all three of these rules. */

/* 1. Nothing above the panel changes its height. A boast may wrap, so the bill keeps room for the
   longest, in a hidden copy behind the one that shows. */
.billing::before { content: attr(data-longest-boast); visibility: hidden; font-style: italic }
.billing::before, .billing .boast { grid-area: 1 / 1 }

@media (max-width: 960px) {
  /* 2. The panel is as tall as what's in it, so the buttons go above the introduction and the
     running order, which a press can lengthen or shorten. */
  .wings > .primary, .tape-left { order: -2 }
  .wings > header, .tools:has(.choices) { order: -1 }

  /* 3. From the buttons down, the page is always at least a window high. Otherwise, at the page's
     foot, the browser would scroll them down as rows went. The Furniture makes up that height, less
     what the rest is sure to fill. The rest is the buttons, the shortest panel under them and the
     margins, which come to about 250px. Any figure under that will do, and 160px leaves some spare. */
  .company { display: flex; flex-direction: column; min-height: calc(100vh - 160px) }
  .company ul { flex: 1; align-content: space-evenly }
}
