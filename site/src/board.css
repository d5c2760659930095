svg {
  display: block;
  width: 100%;
  height: 100%;
  touch-action: manipulation;
  user-select: none;
}

/* A touch's moves go to the element that it began on, so that mustn't be one that a drag redraws. */
svg > :global(:not(.handle)) { pointer-events: none }

.moving {
  --rod: #9cc7f2;
  --crank: #9cc7f2;
  --steel: #cfe4fa;
  --limb: #cfe4fa;
  --outline: #163a61;
  opacity: 0.45;
}

.moving.stuck { opacity: 0.95 }
