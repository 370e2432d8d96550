.portrait {
  --body: hsl(var(--hue) 82% 64%);
  --ink: #14232e;
  display: block;
  flex: none;
  width: var(--portrait, 56px);
  max-width: none;
  height: auto;
  overflow: visible;
  scale: -1 1;
  stroke-linecap: round;
  stroke-linejoin: round;
}

.body { fill: var(--body) }
.pale { fill: hsl(var(--hue) 90% 80%) }
.trim { fill: var(--trim) }
.skin { fill: var(--skin) }
.star { fill: #fff8d6 }
.pupil { fill: var(--ink) }

.arm, .curl, .frill, .scales, .smile, .spots { fill: none }
.arm { stroke: var(--skin); stroke-width: 3.6 }
.curl { stroke: var(--body); stroke-width: 5 }
.frill { stroke: var(--trim); stroke-width: 4 }
.scales { stroke: hsl(var(--hue) 60% 40%); stroke-width: 1.2 }
.smile { stroke: var(--ink); stroke-width: 1.2 }
.spots { stroke: var(--skin); stroke-width: 3.4 }

/* Whatever holds a portrait can set --fins to running, to make it swim. */
.fin {
  transform-box: fill-box;
  transform-origin: right center;
  animation: flap 0.3s ease-in-out infinite alternate var(--fins, paused);
}

@keyframes flap {
  to { transform: rotate(-18deg) scaleX(0.8) }
}
