<svg xmlns="http://www.w3.org/2000/svg" viewBox="-18 -33 36 36" stroke="#46362d" stroke-width="1.5" stroke-linejoin="round">
  <path d="M -10 -12 h 20 v 3 h -20 z M -10 -28 h 5 L -10 0 h -4 z M 10 -28 h -5 L 10 0 h 4 z" fill="#c8935a"/>
  <rect x="-15" y="-30" width="30" height="8" rx="3" fill="#c9553f"/>
</svg>
