/* The bead is larger than its glass, so that a finger can catch it. */
.bead {
  position: absolute;
  z-index: 2;
  display: grid;
  place-items: center;
  width: 46px;
  height: 46px;
  translate: -50% calc(-50% - var(--lift));
  transition: translate 0.15s;
  border-radius: 50%;
  cursor: grab;
  pointer-events: auto;
}

.bead.pinned {
  z-index: 1;
  cursor: not-allowed;
}

.footprint {
  position: absolute;
  width: 100%;
  height: 100%;
  border-radius: 50%;
}

.glass {
  display: grid;
  place-items: center;
  width: var(--size);
  height: var(--size);
  border-radius: 50%;
  background: radial-gradient(circle at 35% 30%, #fff, var(--bead) 45%, color-mix(in oklab, var(--bead), #000 35%));
  box-shadow: 0 0 22px 2px color-mix(in srgb, var(--bead) 55%, transparent);
  color: var(--night);
  pointer-events: none;
}

.bead.listener { z-index: 3 }
.bead.listener .glass { outline: 1.5px solid var(--bead); outline-offset: 4px }
.bead.held { cursor: grabbing }
.bead.held .glass { scale: var(--swollen) }

.tether {
  position: absolute;
  inset: 0;
  width: 100%;
  height: 100%;
  overflow: visible;
  fill: var(--bead);
  stroke: var(--bead);
  stroke-width: 2;
  opacity: 0.7;
  pointer-events: none;
}

@media (prefers-reduced-motion: no-preference) {
  .bead.restless .glass { animation: shudder 0.07s linear infinite alternate }

  .bead.humming::before {
    content: "";
    position: absolute;
    inset: 9px;
    border: 1.5px solid var(--bead);
    border-radius: 50%;
    animation: ripple 2.4s ease-out infinite;
    pointer-events: none;
  }
}

@keyframes shudder {
  from { translate: calc(-1 * var(--shudder)) 0 }
  to { translate: var(--shudder) 0 }
}

@keyframes ripple {
  from { opacity: 0.7 }
  to { opacity: 0; scale: 2.6 }
}
