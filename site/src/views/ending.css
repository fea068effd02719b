.farewell {
  grid-area: year;
  display: grid;
  gap: 0.55rem;
  margin-block: 0.3rem;
  padding: 1rem 1.1rem;
  background: #fffefa;
  box-shadow: 0 2px 8px #46362d44;
  color: #2c3f6b;
  font-size: 1.1rem;
  font-style: italic;
  line-height: 1.3;
  rotate: 0.8deg;
}

h2 { font-style: normal; outline: none }
p { margin: 0 }
.signature { text-align: end }

.farewell :global(.thing-icon) {
  float: right;
  width: 3.4rem;
}

.album {
  grid-column: 1 / -1;
  display: grid;
  grid-template-columns: repeat(5, 1fr);
  gap: 1.6cqw;
  padding: 2cqw;
  background: #eadcbf;
}

.album button {
  display: block;
  height: auto;
  padding: 4% 4% 0;
  border-radius: 0;
  background: white;
  box-shadow: 0 1px 4px #46362d55;
  font-style: italic;
  text-align: center;
  rotate: -1.5deg;
  transition: rotate 0.2s, scale 0.2s;
}

.album button:nth-child(2n) { rotate: 1.2deg }
.album button:nth-child(3n) { rotate: 0.3deg }
.album button:hover { rotate: 0deg; scale: 1.08 }

/* Eighteen moving pictures at once would be restless. */
.album :global(svg *) { animation: none }

.album p {
  grid-column: span 2;
  align-self: center;
  font-size: 1.15rem;
  text-wrap: balance;
  font-style: italic;
  text-align: center;
}

@media (max-width: 40rem) {
  .album { grid-template-columns: repeat(3, 1fr) }
  .album p { grid-column: 1 / -1 }
}
