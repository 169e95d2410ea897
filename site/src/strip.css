svg {
  display: block;
  width: calc(100% - 16px);
  margin-inline: 8px;
  overflow: visible;
}

.strip { height: 28px }
.rail { stroke: currentColor; opacity: 0.25 }

circle {
  fill: currentColor;
  transition: cx 0.15s, r 0.25s;
}

circle.sounding { r: 9px; transition-duration: 0s }

@media (prefers-reduced-motion: reduce) {
  circle { transition: none }
}
