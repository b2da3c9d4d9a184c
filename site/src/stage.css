.stage {
  grid-area: stage;
  position: relative;
  overflow: hidden;
  border-radius: var(--radius);
  box-shadow: 0 0 0 1px #0002, 0 4px 16px #5a452018;
  user-select: none;
  cursor: crosshair;
}

.stage[data-tool="eraser"] { cursor: cell }

svg { display: block; width: 100%; height: auto; touch-action: none }

svg:focus { outline: none }
.stage:has(:focus-visible) { outline: 2px solid var(--ring); outline-offset: 2px }
.nib { fill: none; stroke: #33363f; stroke-width: 2 }

.overlay { position: absolute; inset: 0; pointer-events: none; will-change: transform }

.draft { opacity: 0.75 }
.draft :global(polyline.doomed) { stroke: var(--paper); stroke-width: 10 }
.draft :global(.doomed > path) { stroke: var(--paper); stroke-width: 5 }

/* Each piece slides out from the end that's fixed first. */
.stage :global(.piece) { animation: slide-out 0.25s ease-out }
.stage :global(.lookouts) { animation: fade-in 0.6s }

.stage :global(.lookouts .arm) {
  transform-origin: 1px 13.5px;
  animation: wave 0.45s 10 alternate ease-in-out;
}

.stage :global(.overhang path) { animation: droop 0.7s infinite alternate ease-in-out }

.stage :global(.dust) {
  opacity: 0;
  transform-box: fill-box;
  transform-origin: center;
  animation: puff 0.6s ease-out;
}

@keyframes wave { to { rotate: 35deg } }
@keyframes droop { to { translate: 0 -4px } }
@keyframes puff { from { opacity: 0.9 } to { scale: 2 } }

@keyframes slide-out {
  from { stroke-dasharray: 0 1; fill-opacity: 0 }
  to { stroke-dasharray: 1 1 }
}

@keyframes fade-in { from { opacity: 0 } }

@media (prefers-reduced-motion) {
  .stage :global(*) { animation: none !important }
}

.invitation {
  position: absolute;
  inset: 32% 8% auto;
  text-align: center;
  color: #5d6b76;
  pointer-events: none;
}

.invitation strong {
  display: block;
  font: 700 clamp(1rem, 2.4vw, 1.75rem) / 1.5 var(--font-heading);
}
