@import "stet/look";

@palette { color: #b2452f; gray: warm }

:root {
  --ink: #46362d;
  --pencil: #655a53;
  --paper: #f7f0e1;
  --sheet: #fffaf0;
  --brick: #b2452f;
  --gold: #e9ae2e;
  --font-sans: "Iowan Old Style", "Palatino Linotype", Palatino, Georgia, "Liberation Serif", serif;
  --font-heading: var(--font-sans);
  --font-size: 1.0625rem;
}

html,
body,
.light {
  background: var(--paper);
  color: var(--ink);
}

/* Every drawing is outlined in the same pen. */
.ink {
  display: block;
  fill: none;
  stroke: var(--ink);
  stroke-width: 1.2;
  stroke-linecap: round;
  stroke-linejoin: round;
}

.ink text {
  fill: var(--pencil);
  stroke: none;
  font-style: italic;
}

.definitions {
  position: absolute;
  width: 0;
  height: 0;
}

.paper-bedroom { fill: url(#paper-bedroom) }
.paper-study { fill: url(#paper-study) }
.paper-kitchen { fill: url(#paper-kitchen) }
.paper-parlor { fill: url(#paper-parlor) }

.interest-music { --tone: #8553a8 }
.interest-nature { --tone: #47803f }
.interest-faraway { --tone: #2b74a8 }
.interest-making { --tone: #a8620f }
.interest-stories { --tone: #1d8079 }
.interest-family { --tone: #c04468 }

.thing-icon {
  flex: none;
  width: 2.25rem;
}

/* The doorframe, the house and the notebook stand side by side, and the house fits the window. */
.layout {
  display: grid;
  grid-template:
    "door house hall" auto
    "door house year" auto
    "door house mind" 1fr
    / clamp(10rem, 16vw, 30dvh) minmax(0, max(36rem, 107dvh)) clamp(18rem, 23vw, 25rem);
  place-content: start center;
  gap: 0 1rem;
  padding: max(0.75rem, 50dvh - 27vw) 1rem 0.75rem;
}

/* A tooltip often covers the shelf below, and mustn't take its clicks. */
.floating-panel { pointer-events: none }

.eyebrow {
  color: var(--pencil);
  font-size: 0.78rem;
  font-weight: 600;
  letter-spacing: 0.09em;
  text-transform: uppercase;
}

/* Here the year's controls float at the bottom, so the focus and the notices keep clear of them. */
@media (max-width: 62rem) {
  html {
    --controls-room: 11rem;
    scroll-padding-bottom: var(--controls-room);
  }

  html:has(.last-time) { --controls-room: 17rem }
  .toasts { --toasts-inset: 1rem 1rem auto auto }

  .layout {
    grid-template:
      "house house" auto
      "door hall" auto
      "door year" auto
      "door mind" 1fr
      / 13rem minmax(0, 34rem);
    gap: 1rem 1.5rem;
    padding-block: 0.75rem var(--controls-room);
  }
}

@media (max-width: 40rem) {
  .layout {
    grid-template: "hall" "year" "house" "mind" "door" / minmax(0, 28rem);
    padding-inline: 0.75rem;
  }

  /* The doorframe comes straight after the note, and Tab goes the same way. */
  .layout.over {
    grid-template-areas: "hall" "year" "door" "house" "mind";
    reading-flow: grid-rows;
  }
}

/* A short window, in which the controls don't float. The views' sheets have the same query. */
@media (max-height: 22rem), (max-width: 40rem) and (height < 30rem) {
  html,
  html:has(.last-time) { --controls-room: 0.75rem }
}

/* Here a notice would cover most of the window, and a question would open below its title. */
@media (max-height: 15rem) {
  .toasts { --toasts-inset: 0.25rem 1rem auto auto }
  .toast { padding-block: 0.25rem; line-height: 1.2 }
  .confirm { max-height: 100dvh; padding-block: 0.4rem; line-height: 1.2 }
}

@media (prefers-reduced-motion: reduce) {
  * {
    animation: none !important;
    transition: none !important;
  }
}
