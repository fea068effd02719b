.year {
  grid-area: year;
  display: grid;
  gap: 0.7rem;
  align-content: start;
}

h2 {
  font-size: 2rem;
  font-weight: 500;
  line-height: 1.1;
  overflow-wrap: anywhere;
  outline: none;
}

.outlook {
  display: grid;
  grid-template-columns: auto 1fr;
  align-items: baseline;
  gap: 0.1rem 0.6rem;
  margin: 0;
  font-size: 1rem;
}

.outlook > * { margin: 0 }

.controls {
  display: grid;
  gap: 0.5rem;
  padding: 0.8rem 0.9rem;
  border: 1px solid #dccdb2;
  border-radius: 0.6rem;
  background: var(--sheet);
  font-size: 0.98rem;
  line-height: 1.3;
}

/* There's room for the longest note, so that the buttons stay put. */
.hand { min-height: 4lh }

.hand p { margin: 0 }

.last-time {
  display: grid;
  justify-items: start;
  gap: 0.3rem;
  padding-block: 0.5rem;
  border-block: 1px solid #dccdb2;
}

.last-time p {
  margin: 0;
  outline: none;
}

.moves {
  display: flex;
  justify-content: space-between;
  align-items: baseline;
  font-weight: 600;
}

/* On a tablet or a phone the controls may float over the house, as layouts.css says, so they take
   as little height as they can. */
@media (max-width: 62rem) {
  .controls {
    max-width: 34rem;
    overflow-y: auto;
    gap: 0.3rem;
    padding-block: 0.5rem;
  }

  .last-time {
    grid-template-columns: 1fr auto;
    align-items: center;
    gap: 0.5rem;
    padding-block: 0.3rem;
    font-size: 0.88rem;
    line-height: 1.2;
  }
}

@media (max-width: 30rem) {
  .last-time button {
    width: 5.5rem;
    height: auto;
    padding: 0.25rem 0.4rem;
    line-height: 1.15;
    white-space: normal;
  }
}
