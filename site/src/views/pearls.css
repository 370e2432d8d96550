.pearls { display: inline-flex; flex: none; gap: calc(var(--pearl, 8px) / 3) }
.pearl { width: var(--pearl, 8px); height: var(--pearl, 8px); border: 1px solid #cffcff66; border-radius: 50% }

.earned {
  border: 0;
  background: radial-gradient(circle at 32% 28%, #fff 15%, #ffe3ef 50%, #c7b2e6);
  box-shadow: 0 0 calc(var(--pearl, 8px) / 2) #ffe3efaa;
}

/* Forced colors drop a gradient and keep a border, so a border fills the pearl. */
@media (forced-colors: active) {
  .pearl { border-color: currentColor }
  .earned { border: calc(var(--pearl, 8px) / 2) solid; box-shadow: none }
}
