svg {
  display: block;
  width: 100%;
  height: 100%;
  background: linear-gradient(var(--zenith), var(--horizon) 80%);
}

.morning { --zenith: #5aa7dc; --horizon: #fdeccb; --hills: #4f7f95; --rock: #6b6670; --turf: #7fae4e }
.desert { --zenith: #4fa3b8; --horizon: #ffe0a8; --hills: #b06f55; --rock: #6f4a44; --turf: #c2ab5c }
.sunset { --zenith: #5b4a94; --horizon: #ffbd8a; --hills: #6c4678; --rock: #4f4260; --turf: #7b9150 }
.mist { --zenith: #86a9b0; --horizon: #eef3e6; --hills: #557a72; --rock: #4d5c5c; --turf: #5f9a66 }
.frost { --zenith: #6f9fd8; --horizon: #eef7ff; --hills: #7d9cc6; --rock: #465874; --turf: #f2f8ff }
.dawn { --zenith: #7c8fd0; --horizon: #ffd9d6; --hills: #7b6fa6; --rock: #5f5668; --turf: #8fb36a }
.night { --zenith: #0c1433; --horizon: #4b6fa5; --hills: #16224a; --rock: #2c3550; --turf: #d3e0f5 }

.grip { fill: #ffffff30; stroke: white; stroke-width: 0.6 }

.confetti { fill: var(--brass); stroke: var(--outline); stroke-width: 0.4; opacity: 0 }

@media (prefers-reduced-motion: no-preference) {
  .confetti { animation: burst 1.6s ease-out }
}

@keyframes burst {
  from, 60% { opacity: 1 }
  to { translate: 0 -125px; rotate: 500deg }
}
