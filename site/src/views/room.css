.room { position: relative }

.reach,
.wanderer { transition: translate 0.7s ease-in-out }

.reach path {
  stroke: var(--brick);
  stroke-width: 1.4;
  stroke-dasharray: 5 5;
}

.reach text {
  fill: var(--brick);
  stroke: var(--sheet);
  stroke-width: 3;
  paint-order: stroke;
  font-size: 12px;
}

.haze {
  fill: var(--sheet);
  opacity: 0.5;
  stroke: none;
}

.spot {
  position: absolute;
  min-width: 0;
  min-height: 0;
  padding: 0;
  border: 2px solid transparent;
  border-radius: 0.7rem;
  background: none;
  cursor: grab;
}

.spot:hover { border-color: var(--gold) }

.spot[aria-pressed="true"] {
  border-color: var(--brick);
  box-shadow: 0 0 0 3px #fff9, 0 0 1rem var(--gold);
}

.spot.vacancy {
  border: 2px dashed var(--brick);
  background: #fff9;
  cursor: pointer;
}

.spot.vacancy:hover,
.spot.aimed {
  border: 2px solid var(--brick);
  background: #ffd54d77;
}

.spot.refused {
  border-color: var(--pencil);
  opacity: 0.3;
  cursor: not-allowed;
}
