svg {
  display: block;
  width: 100%;
  height: 100%;
  touch-action: none;
  user-select: none;
}

.moving {
  --rod: #9cc7f2;
  --crank: #9cc7f2;
  --steel: #cfe4fa;
  --limb: #cfe4fa;
  --outline: #163a61;
  opacity: 0.45;
}

.moving.stuck { opacity: 0.95 }
