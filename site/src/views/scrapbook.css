.scrapbook {
  --columns: 12;
  display: grid;
  gap: 0.7rem;
  margin: 0;
  padding: 1rem clamp(0.7rem, 3vw, 1.5rem) 1.5rem;
  border-top: 0.4rem solid #6b4a37;
  background: #eadcbf;
}

h3, h4 { margin: 0 }

h3 {
  font-size: 1.5rem;
  font-style: italic;
  font-weight: 500;
}

h4 { font-size: 1.05rem }

ul {
  display: grid;
  grid-template-columns: repeat(var(--columns), minmax(0, 1fr));
  gap: 0.8rem 0.6rem;
  margin: 0 0 0.6rem;
  padding: 0;
  list-style: none;
}

li {
  display: grid;
  grid-column: span 2;
  margin: 0;
  rotate: -1deg;
}

li:nth-child(2n) { rotate: 0.9deg }
li:nth-child(3n) { rotate: 0.2deg }

button {
  --tone: #b98413;
  position: relative;
  display: flex;
  flex-direction: column;
  align-items: center;
  justify-content: start;
  gap: 0.15rem;
  height: auto;
  padding: 0.6rem 0.4rem 0.5rem;
  border-radius: 0;
  background: color-mix(in srgb, var(--tone) 9%, white);
  box-shadow: 0 1px 4px #46362d55;
  font-size: 0.9rem;
  line-height: 1.15;
  text-align: center;
  white-space: normal;
  transition: scale 0.2s;
}

button:hover { scale: 1.04 }
button.raised { --tone: #4b4f8c }
button.settled { --tone: #3f7d4e }

/* A strip of tape. */
button::before {
  content: "";
  position: absolute;
  inset: -0.35rem 35% auto;
  height: 0.7rem;
  background: color-mix(in srgb, var(--tone) 45%, #ffffff88);
}

.pair {
  display: flex;
  align-items: center;
  gap: 0.2rem;
}

small { color: var(--pencil); font-size: 0.8rem }

.callings li:not(.blank) { grid-column: span 4 }

.callings button {
  justify-content: center;
  padding: 0.9rem;
  background: #fffefa;
  color: #2c3f6b;
  font-size: 1rem;
  font-style: italic;
}

/* Four photo corners, with nothing in them yet. */
.blank {
  --corner: #cdb78c 0.45rem, transparent 0.5rem;
  grid-column: span 1;
  align-self: center;
  aspect-ratio: 1;
  background:
    linear-gradient(45deg, var(--corner)), linear-gradient(135deg, var(--corner)),
    linear-gradient(225deg, var(--corner)), linear-gradient(315deg, var(--corner)), #f1e6cd;
}

@media (max-width: 56rem) {
  .scrapbook { --columns: 8 }
}

@media (max-width: 34rem) {
  .scrapbook { --columns: 4 }
}
