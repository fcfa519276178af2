.notice {
  fill: #ffd84d;
  font-size: 9.5px;
  font-weight: 700;
  text-anchor: middle;
}

.crackle {
  fill: none;
  stroke: #8a63e8;
  stroke-width: 3;
  stroke-linejoin: round;
  animation: crackle 1.6s steps(2) infinite;
}

@keyframes crackle {
  to { opacity: 0; }
}
