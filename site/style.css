@import "stet/look";
@import "./art.css";
@import "./poster.css";
@import "./notice.css";
@import "./wings.css";
@import "./company.css";
@import "./steady_buttons.css";

@palette { color: #a8231a; gray: warm }

/* The poster is printed in a few inks, and has no dark mode. */
:root {
  color-scheme: light;
  --ink: #1c1a22;
  --paper: #fdf5dc;
  --cream: #f2e2b8;
  --red: #a8231a;
  --ruinous: #d41a0f;
  --gold: #e2aa32;
  --teal: #235a5c;
  --font-sans: "Century Schoolbook", Georgia, "Liberation Serif", serif;
  --font-tape: "Courier New", "Liberation Mono", monospace;
}

html { background: repeating-linear-gradient(90deg, #7d1a14 0 56px, #6a1510 56px 112px) }
body { padding: 10px; background: none; color: var(--ink) }

@media (max-width: 640px) {
  body { padding: 0 }
}

button:not([role="tab"], .sortable-handle) {
  border: 2px solid var(--ink);
  border-radius: 2px;
  background: var(--paper);
  color: var(--ink);
  font-weight: bold;

  &:hover:enabled, &[aria-pressed="true"] { background: var(--gold) }
  &:disabled { opacity: 0.45 }

  &.primary {
    min-height: 2.75rem;
    background: var(--red);
    color: var(--paper);
    box-shadow: 3px 3px 0 var(--ink);
    font-size: 1rem;
    letter-spacing: 0.08em;
    text-transform: uppercase;
  }

  &.primary:hover:enabled { background: #c52c20 }
}

/* A tooltip over the stage mustn't get in the way of a drag. */
[role="tooltip"], .floating-panel:has([role="tooltip"]) { pointer-events: none }
