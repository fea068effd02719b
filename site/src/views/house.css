.house {
  grid-area: house;
  align-self: start;
  container-type: inline-size;
  border-bottom: 0.4rem solid #8fae78;
  user-select: none;
}

header { position: relative }

h1 {
  position: absolute;
  inset: auto 0 2.2cqw;
  margin: 0;
  color: var(--sheet);
  font-size: 5.2cqw;
  font-style: italic;
  font-weight: 500;
  line-height: 1;
  text-align: center;
  text-shadow: 0 2px 0 #6d2a1d;
}

.rooms {
  display: grid;
  grid-template-columns: 1fr 1fr;
  gap: 0 0.9cqw;
  margin: -1px 1.6cqw 0;
  padding: 0.5cqw 0.9cqw;
  background: #6b4a37;
}

@media (max-width: 40rem) {
  .rooms { grid-template-columns: 1fr }
  h1 { bottom: 1.4cqw; font-size: 6.8cqw }
}
