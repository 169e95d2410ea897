.ripple {
  position: absolute;
  width: 20rem;
  aspect-ratio: 1;
  border: 3px solid #ffe2a8;
  border-radius: 50%;
  background: radial-gradient(transparent 35%, #ffe2a855);
  opacity: 0;
  translate: -50% -50%;
  animation: spread 0.9s ease-out;
  pointer-events: none;
}

@keyframes spread { from { opacity: 1; scale: 0.08 } }

@media (prefers-reduced-motion: reduce) {
  .ripple { display: none }
}
