@import "stet/look";
@import "./layouts.css";

@palette { color: #b2452f; gray: warm }

:root {
  --ink: #46362d;
  --pencil: #655a53;
  --paper: #f7f0e1;
  --sheet: #fffaf0;
  --brick: #b2452f;
  --gold: #e9ae2e;
  --font-sans: "Iowan Old Style", "Palatino Linotype", Palatino, Georgia, "Liberation Serif", serif;
  --font-heading: var(--font-sans);
  --font-size: 1.0625rem;
}

html,
body,
.light {
  background: var(--paper);
  color: var(--ink);
}

/* Every drawing is outlined in the same pen. */
.ink {
  display: block;
  fill: none;
  stroke: var(--ink);
  stroke-width: 1.2;
  stroke-linecap: round;
  stroke-linejoin: round;
}

.ink text {
  fill: var(--pencil);
  stroke: none;
  font-style: italic;
}

.definitions {
  position: absolute;
  width: 0;
  height: 0;
}

.paper-bedroom { fill: url(#paper-bedroom) }
.paper-study { fill: url(#paper-study) }
.paper-kitchen { fill: url(#paper-kitchen) }
.paper-parlor { fill: url(#paper-parlor) }

.interest-music { --tone: #8553a8 }
.interest-nature { --tone: #47803f }
.interest-faraway { --tone: #2b74a8 }
.interest-making { --tone: #a8620f }
.interest-stories { --tone: #1d8079 }
.interest-family { --tone: #c04468 }

.thing-icon {
  flex: none;
  width: 2.25rem;
}

/* A tooltip often covers the shelf below, and mustn't take its clicks. */
.floating-panel { pointer-events: none }

.eyebrow {
  color: var(--pencil);
  font-size: 0.78rem;
  font-weight: 600;
  letter-spacing: 0.09em;
  text-transform: uppercase;
}

@media (prefers-reduced-motion: reduce) {
  * {
    animation: none !important;
    transition: none !important;
  }
}
