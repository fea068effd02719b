.sparkles path {
  fill: #ffd54d;
  stroke: #a9741a;
  stroke-width: 0.9;
  animation: twinkle 1.1s ease-in-out infinite alternate;
}

.sparkles path:nth-child(2) { animation-delay: -0.8s }

@keyframes twinkle {
  to { opacity: 0.35 }
}
