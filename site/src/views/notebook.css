.notebook {
  grid-area: mind;
  display: grid;
  gap: 0.7rem;
  align-content: start;
  margin-top: 0.8rem;
  font-size: 0.95rem;
  line-height: 1.2;
}

ul {
  margin: 0.25rem 0 0;
  padding: 0;
  list-style: none;
}

li { margin: 0 }

.worries li {
  display: grid;
  margin-top: 0.25rem;
  padding: 0.35rem 0.6rem;
  border-radius: 0.4rem;
  background: #e4e2ec;
}

.forecast {
  margin-top: 0.2rem;
  font-size: 0.85rem;
  font-weight: 600;
  color: var(--pencil);
}

.forecast.lifting { color: #2f653c }

small {
  display: block;
  font-size: 0.85rem;
  margin-top: 0.25rem;
  color: var(--pencil);
}

.interests li {
  display: grid;
  grid-template-columns: 8em 1fr 1.5em;
  align-items: center;
}

.interests svg {
  width: 100%;
  height: 8px;
  border-radius: 4px;
  background: #e9dec6;
  fill: var(--tone);
}

.points { text-align: end }

.discoveries {
  display: grid;
  grid-template-columns: repeat(7, 1fr);
}

.discoveries li {
  display: grid;
  justify-items: center;
  font-style: italic;
}

.discoveries :global(.thing-icon) { width: 1.9rem }

.unfound :global(.thing-icon) {
  filter: grayscale(1);
  opacity: 0.3;
}
