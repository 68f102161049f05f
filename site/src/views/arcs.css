svg {
  position: absolute;
  inset: 0;
  width: 100%;
  height: 100%;
  pointer-events: none;
}

.bond, .interval { --tone: var(--rough) }
.locked { --tone: var(--smooth) }

.bond {
  fill: none;
  stroke: var(--tone);
  stroke-width: 1.5;
  stroke-linejoin: round;
  opacity: 0.75;
  vector-effect: non-scaling-stroke;
}

.bond.faint { opacity: 0.22 }

.interval {
  position: absolute;
  padding: 1px 9px;
  translate: -50% -50%;
  border: 1px solid var(--tone);
  border-radius: 99px;
  background: var(--night);
  color: var(--tone);
  font-size: 0.85rem;
  font-variant-numeric: tabular-nums;
  pointer-events: none;
}
