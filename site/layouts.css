/* The page's layouts. The window's width decides where the parts go, and its height decides whether
   any of them stays put while the rest scrolls.

   Layout    Width         Tall if it's   Stays put if it's tall
   desktop   over 62rem    over 22rem     the doorframe and the house
   tablet    up to 62rem   over 22rem     the doorframe, and the year's controls
   phone     up to 40rem   30rem or more  the year's controls

   In any tall window, so do a scene's heading and buttons. Any other window is short, and there all
   of these scroll. No other sheet asks about the height. A view's own sheet draws it as it is in a
   short window, and may rearrange its insides by the width. */

/* On a desktop, the doorframe, the house and the notebook stand side by side, and the house fits
   the window. */
.layout {
  display: grid;
  grid-template:
    "door house hall" auto
    "door house year" auto
    "door house mind" 1fr
    / clamp(10rem, 16vw, 30dvh) minmax(0, max(36rem, 107dvh)) clamp(18rem, 23vw, 25rem);
  place-content: start center;
  gap: 0 1rem;
  padding: max(0.75rem, 50dvh - 27vw) 1rem 0.75rem;
}

/* On a tablet, the house is above the rest. Notices go at the top, clear of the year's controls. */
@media (width <= 62rem) {
  html { scroll-padding-bottom: 0.75rem }
  .toasts { --toasts-inset: 1rem 1rem auto auto }

  .layout {
    grid-template:
      "house house" auto
      "door hall" auto
      "door year" auto
      "door mind" 1fr
      / 13rem minmax(0, 34rem);
    gap: 1rem 1.5rem;
    padding-block: 0.75rem;
  }
}

/* On a phone, everything is in one column. */
@media (width <= 40rem) {
  .layout {
    grid-template: "hall" "year" "house" "mind" "door" / minmax(0, 28rem);
    padding-inline: 0.75rem;
  }

  /* The doorframe comes straight after the note, and Tab goes the same way. */
  .layout.over {
    grid-template-areas: "hall" "year" "door" "house" "mind";
    reading-flow: grid-rows;
  }
}

/* A tall window. The views' sheets come after this one, so a rule for one of their parts names its
   container too, and outranks theirs. */
@media (width > 40rem) and (height > 22rem), (height >= 30rem) {
  /* The story scrolls between the scene's heading and its buttons. */
  .scene .memories { overflow-y: auto }

  @media (width > 40rem) {
    .layout .doorframe { position: sticky; top: 0.75rem }
  }

  /* The notebook can be longer than the window, and scrolls past the house. */
  @media (width > 62rem) {
    .layout .house { position: sticky; top: 0.75rem }
  }

  /* The year's controls float at the bottom, and are no taller than what they say. */
  @media (width <= 62rem) {
    .layout .controls {
      position: fixed;
      z-index: 2;
      inset: auto 0 0;
      max-height: 50dvh;
      margin-inline: auto;
      border-radius: 0.8rem 0.8rem 0 0;
      box-shadow: 0 -0.2rem 1rem #46362d33;
    }

    .controls .hand { min-height: 0 }

    /* The focus and the end of the page keep clear of them. */
    html {
      --controls-room: 11rem;
      scroll-padding-bottom: var(--controls-room);
    }

    html:has(.last-time) { --controls-room: 17rem }
    .layout { padding-bottom: var(--controls-room) }
  }
}

/* In the shortest windows, a notice would cover most of the height, and a question would open below
   its title. */
@media (height <= 15rem) {
  .toasts { --toasts-inset: 0.25rem 1rem auto auto }
  .toast { padding-block: 0.25rem; line-height: 1.2 }
  .confirm { max-height: 100dvh; padding-block: 0.4rem; line-height: 1.2 }
}
