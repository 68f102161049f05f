svg {
  position: absolute;
  inset: 0;
  width: 100%;
  height: 100%;
  pointer-events: none;
}

.bond, .interval, .widest { --tone: var(--rough) }
.locked { --tone: var(--smooth) }

.bond {
  fill: none;
  stroke: var(--tone);
  stroke-width: 1.5;
  stroke-linejoin: round;
  opacity: 0.75;
  vector-effect: non-scaling-stroke;
}

.bond.faint { opacity: 0.22 }

.interval, .widest {
  position: absolute;
  padding: 1px 9px;
  translate: -50% -50%;
  border: 1px solid var(--tone);
  border-radius: 99px;
  background: var(--night);
  color: var(--tone);
  font-size: 0.85rem;
  font-variant-numeric: tabular-nums;
  white-space: nowrap;
  pointer-events: none;
}

/* This is only there to be measured. */
.widest { visibility: hidden }
.widest::before { content: "0000¢" }
