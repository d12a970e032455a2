@import "stet/look";
@import "./art.css";

@palette { color: #a8231a; gray: warm }

/* The poster is printed in a few inks, and has no dark mode. */
:root {
  color-scheme: light;
  --ink: #1c1a22;
  --paper: #fdf5dc;
  --cream: #f2e2b8;
  --red: #a8231a;
  --gold: #e2aa32;
  --teal: #235a5c;
  --font-sans: "Century Schoolbook", Georgia, "Liberation Serif", serif;
  --font-tape: "Courier New", "Liberation Mono", monospace;
}
