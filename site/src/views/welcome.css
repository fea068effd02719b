.premise {
  margin: 0;
  font-size: 1.08rem;
  line-height: 1.35;
}

.newborn {
  display: grid;
  grid-template-columns: minmax(0, 1fr) repeat(4, 2.4rem);
  align-items: center;
  gap: 0.2rem;
}

button {
  padding: 0;
  border: 2px solid transparent;
  border-radius: 50%;
}

button[aria-pressed="true"] {
  border-color: var(--brick);
  background: var(--sheet);
}
