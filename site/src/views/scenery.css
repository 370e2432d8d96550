.scenery {
  position: fixed;
  inset: 0;
  z-index: -1;
  overflow: hidden;
  background:
    repeating-conic-gradient(from 150deg at 35% -45%, #fff0 0 3deg, #bfffee0a 5deg 7deg, #fff0 9deg 11deg),
    linear-gradient(#0f6672, #0a4558 35%, #062a3d 75%, #041c2c);
}

.frond {
  position: absolute;
  bottom: -1%;
  color: #1c8a62;
  opacity: 0.4;
  transform-origin: bottom;
  animation: sway 6s ease-in-out calc(var(--turn) * -1.3s) infinite alternate;
}

.frond svg { width: auto; height: 100%; fill: currentColor }
.stalk { fill: none; stroke: currentColor; stroke-width: 4 }

.bubble {
  position: absolute;
  bottom: -20px;
  width: calc(6px + var(--turn) * 1px);
  aspect-ratio: 1;
  border: 1px solid #cffcff55;
  border-radius: 50%;
  animation: rise calc(26s - var(--turn) * 1s) linear calc(var(--turn) * -7s) infinite;
}

@keyframes sway {
  from { transform: skewX(-3deg) }
  to { transform: skewX(3deg) }
}

@keyframes rise {
  to { transform: translate(24px, -105vh) }
}

/* In high contrast it would only get in the way of the diagram's lines. */
@media (forced-colors: active) {
  .scenery { display: none }
}
