.doorframe {
  grid-area: door;
  position: relative;
  display: block;
  align-self: start;
  container-type: inline-size;
  color: var(--pencil);
  font-style: italic;
}

.doorframe > svg {
  stroke-width: 0.5;
  mask-image: linear-gradient(to left, transparent, black 4%);
}

.pencil {
  stroke: var(--pencil);
  stroke-width: 0.55;
}

.pencil.faint {
  stroke: var(--brick);
  stroke-dasharray: 1.2 1.6;
}

.mark {
  position: absolute;
  left: 3.5cqw;
  display: flex;
  align-items: center;
  justify-content: start;
  gap: 0;
  width: 26.5cqw;
  height: 9.7cqw;
  min-height: 0;
  padding: 0 0 0 0.4cqw;
  border-radius: 0.25rem;
  font-size: 7.6cqw;
  font-style: italic;
  line-height: 1;
}

.mark.right { left: 30cqw }
.mark:hover { background: #ffe9a8aa }
.mark span { flex: none; margin-right: 0.6cqw }
.mark :global(.thing-icon) { width: 8.6cqw }

p {
  position: absolute;
  left: 5cqw;
  width: 49cqw;
  margin: 0;
  line-height: 1.15;
  text-align: center;
}

.name {
  top: 4.5%;
  overflow-wrap: anywhere;
}

.invitation {
  bottom: 20%;
  font-size: 7.8cqw;
}

@media (max-width: 40rem) {
  .doorframe {
    justify-self: center;
    width: 16rem;
  }
}
