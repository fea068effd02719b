.daydream {
  stroke: var(--tone);
  stroke-width: 2.4;
}

.filled { fill: color-mix(in srgb, var(--tone) 38%, transparent) }

.daydream path {
  stroke-dasharray: 1;
  animation: crayon 1.6s 0.3s ease-out backwards;
}

.turning { animation: turn 16s linear infinite }

.night {
  fill: #252a4d;
  opacity: 0.72;
  stroke: none;
}

.awkward { --tone: var(--brick) }
.worry-wolf { --tone: #0e1024; fill: #14162e }
.worry-sea,
.worry-loss { --tone: #8cc6e8 }
.worry-fire { --tone: #ff9440 }
.worry-sky { --tone: #ffe9a8 }

@keyframes crayon {
  from { stroke-dashoffset: 1; fill-opacity: 0; opacity: 0 }
  20% { opacity: 1 }
}

@keyframes turn {
  to { rotate: 360deg }
}
