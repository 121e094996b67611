@import "stet/look";

@palette { color: #24503f; gray: warm }

:root {
  --paper: #f7f0df;
  --card-paper: #fffbf0;
  --ink: #2b241d;
  --faded: #6b5f50;
  --rule: #dccfb2;
  --green: #1f4034;
  --brass: #d9b458;
  --red: #a8322a;
  --font-heading: "Iowan Old Style", "Palatino Linotype", Palatino, "Book Antiqua", Georgia, "Liberation Serif", serif;
  --font-sans: var(--font-heading);
  --radius: 6px;
}

body { background: var(--paper); color: var(--ink) }

/* The picture of the house. */
.mansion { display: block; width: 100% }
.clouds { opacity: 0.75 }
.glow { opacity: 0 }
.attic-window { fill: #39485a }
.flame { transform-box: fill-box; transform-origin: bottom }
