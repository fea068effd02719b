.scene {
  display: flex;
  flex-direction: column;
  gap: 0;
  width: min(58rem, 100vw - 1rem);
  max-width: none;
  max-height: calc(100dvh - 1rem);
  padding: 0;
  overflow-y: auto;
  background: var(--sheet);
  color: var(--ink);
}

header,
footer {
  display: flex;
  flex-flow: row nowrap;
  align-items: baseline;
  gap: 0.25rem;
  margin: 0;
  padding: 0.7rem clamp(0.6rem, 3vw, 1.5rem);
}

header { justify-content: space-between }
footer { align-items: center }

/* A wide name wraps, or it would squeeze the heading onto three lines. */
header p {
  max-width: 60%;
  overflow-wrap: break-word;
}

.redo {
  margin-inline: auto 0.4rem;
  border: 1px solid #dccdb2;
  background: var(--paper);
}

p, h3, h4 { margin: 0 }

h2 {
  font-size: 1.8rem;
  font-style: italic;
  font-weight: 500;
  outline: none;
}

.memories {
  display: grid;
  gap: 1.2rem;
  margin: 0;
  padding: 0.9rem clamp(0.8rem, 3vw, 1.5rem);
  border-block: 1px solid #e8dcc4;
}

article {
  display: grid;
  grid-template-columns: 36% 1fr;
  align-items: center;
  gap: 0.9rem 1.6rem;
}

article:only-child { grid-template-columns: 48% 1fr }

figure {
  margin: 0;
  padding: 0.45rem;
  background: white;
  box-shadow: 0 2px 8px #46362d44;
  rotate: -1.2deg;
}

article:nth-child(2) figure { rotate: 1deg }

.words {
  display: grid;
  gap: 0.3rem;
}

h3 {
  display: flex;
  flex-wrap: wrap;
  align-items: center;
  gap: 0.6rem;
  font-size: 1.25rem;
}

.tag {
  padding: 0.1rem 0.6rem;
  border-radius: 1rem;
  background: var(--tone);
  color: white;
  font-size: 0.82rem;
  font-weight: 400;
  letter-spacing: 0.02em;
}

.circumstances {
  color: var(--pencil);
  font-size: 0.92rem;
  font-style: italic;
}

.passage { line-height: 1.35 }

article:only-child .words > .passage { font-size: 1.25rem }

.sequel {
  --tone: #b98413;
  margin-top: 0.3rem;
  padding: 0.3rem 0.8rem 0.55rem;
  border-radius: 0.5rem;
  background: color-mix(in srgb, var(--tone) 13%, white);
  font-size: 1rem;
}

.sequel.raised { --tone: #4b4f8c }
.sequel.settled { --tone: #3f7d4e }

.sum {
  display: flex;
  align-items: center;
  gap: 0.25rem;
  margin-bottom: 0.2rem;
}

h4 {
  margin-inline-start: 0.4rem;
  font-size: 1rem;
}

@media (max-width: 40rem) {
  article,
  article:only-child { grid-template-columns: 1fr }

  footer {
    flex-wrap: wrap;
    row-gap: 0.4rem;
  }

  footer .ghost { flex: 1 0 40% }
  footer .primary,
  .redo { flex: auto; margin: 0; padding-inline: 0.5rem }
  .redo :global(svg) { display: none }
}
