.hallway-door {
  grid-area: hall;
  display: flex;
  align-items: center;
  justify-content: space-between;
  margin-bottom: 0.3rem;
}

.hallway-door button {
  border: 1px solid #dccdb2;
  background: var(--sheet);
}

.hallway {
  display: flex;
  flex-direction: column;
  gap: 0;
  width: min(66rem, 100vw - 1rem);
  max-width: none;
  max-height: calc(100dvh - 1rem);
  padding: 0;
  background: var(--sheet);
  color: var(--ink);
}

header {
  display: flex;
  flex-flow: row nowrap;
  align-items: center;
  justify-content: space-between;
  margin: 0;
  padding: 0.7rem clamp(0.6rem, 3vw, 1.5rem);
  border-bottom: 0.4rem solid #6b4a37;
}

h2 {
  font-size: clamp(1.3rem, 6vw, 1.8rem);
  font-style: italic;
  font-weight: 500;
  outline: none;
}

.along {
  margin: 0;
  overflow-y: auto;
}

.doors {
  display: grid;
  grid-template-columns: repeat(auto-fill, minmax(clamp(8.5rem, 20vw, 12rem), 1fr));
  margin: 0;
  padding: 0;
  overflow: clip;
  list-style: none;
  outline: none;
}

li {
  display: flex;
  flex-direction: column;
  align-items: center;
  margin: 0;
  padding-bottom: 0.8rem;
}

li > .plain {
  display: flex;
  flex: 1;
  flex-direction: column;
  align-items: stretch;
  justify-content: start;
  gap: 0;
  width: 100%;
  height: auto;
  padding: 0;
  border: 0;
  border-radius: 0;
  background: none;
  outline-offset: -3px;
  white-space: normal;
}

li > .plain:hover strong { color: var(--brick) }
li:last-child :global(svg) { overflow: visible; pointer-events: none }
li > .ghost { color: var(--pencil) }

.pencil { stroke: var(--pencil) }

.plaque {
  display: grid;
  gap: 0.1rem;
  padding: 0.5rem 0.6rem 0.3rem;
  font-size: 0.95rem;
  font-weight: 400;
  line-height: 1.2;
  text-align: center;
  overflow-wrap: anywhere;
}

.plaque strong { font-size: 1.15rem }

.plaque small { color: var(--pencil); font-size: 0.85rem }

.open {
  padding: 0.05rem 0.45rem;
  border-radius: 1rem;
  background: var(--brick);
  color: white;
}
