@import "stet/look";

@palette { color: #b2452f; gray: warm }

:root {
  --ink: #46362d;
  --pencil: #655a53;
  --paper: #f7f0e1;
  --sheet: #fffaf0;
  --brick: #b2452f;
  --gold: #e9ae2e;
  --font-sans: "Iowan Old Style", "Palatino Linotype", Palatino, Georgia, "Liberation Serif", serif;
  --font-heading: var(--font-sans);
  --font-size: 1.0625rem;
}

body {
  background: var(--paper);
  color: var(--ink);
}

/* Every drawing is outlined in the same pen. */
.ink {
  display: block;
  fill: none;
  stroke: var(--ink);
  stroke-width: 1.2;
  stroke-linecap: round;
  stroke-linejoin: round;
}

.ink text {
  fill: var(--pencil);
  stroke: none;
  font-style: italic;
}

.definitions {
  position: absolute;
  width: 0;
  height: 0;
}

.paper-bedroom { fill: url(#paper-bedroom) }
.paper-study { fill: url(#paper-study) }
.paper-kitchen { fill: url(#paper-kitchen) }
.paper-parlor { fill: url(#paper-parlor) }

main { display: flex; flex-wrap: wrap }
