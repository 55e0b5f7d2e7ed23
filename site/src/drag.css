.band {
  position: absolute;
  inset: 0;
  width: 100%;
  height: 100%;
  fill: #fff5;
  stroke: var(--hedge);
  stroke-width: 2;
  opacity: 0.4;
  pointer-events: none;
}

.taut { opacity: 0.8 }
.grip { fill: var(--hedge) }
