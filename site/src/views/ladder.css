section {
  display: grid;
  align-content: space-between;
  gap: 4px;
  padding-block: 12px 10px;
}

header {
  display: flex;
  align-items: baseline;
  gap: 8px;
}

h2 { flex: 1 }

svg {
  width: 100%;
  max-height: 170px;
}

p {
  margin: 0;
  color: var(--dim);
  font-size: 0.78rem;
  line-height: 1.3;
}

.matched { color: var(--smooth) }
.clashing { color: var(--rough) }

.tally {
  font-size: 0.82rem;
  font-variant-numeric: tabular-nums;
  white-space: nowrap;
}

.rail { stroke: var(--bead); opacity: 0.2 }
.rung { fill: var(--bead) }
.meeting { stroke: currentColor; stroke-width: 2; opacity: 0.75 }

@media (width >= 960px) and (height < 760px) {
  p { display: none }
}
