.carried {
  position: fixed;
  z-index: 3;
  width: 5rem;
  translate: -50% -70%;
  rotate: -6deg;
  filter: drop-shadow(0 6px 4px #46362d66);
  pointer-events: none;
}
