ul {
  display: grid;
  grid-template-columns: repeat(auto-fill, minmax(134px, 1fr));
  gap: 6px;
  margin: 0;
  padding: 8px;
  border-top: 1px solid var(--edge);
  outline: none;
  list-style: none;
}

li {
  display: flex;
  align-items: center;
  min-height: 46px;
  margin: 0;
}

.chip {
  padding: 0 2px 0 10px;
  border: 1px solid transparent;
  border-radius: 9px;
  background: color-mix(in srgb, var(--bead) 9%, transparent);
}

.chip.listener { border-color: var(--bead) }

.reading {
  display: grid;
  flex: 1;
  font-size: 0.82rem;
  font-variant-numeric: tabular-nums;
  line-height: 1.25;
  white-space: nowrap;
}

.reading strong { color: var(--bead) }

.chip button[aria-pressed="true"] {
  background: var(--bead);
  color: var(--night);
}

.drop, .piano {
  flex: 1;
  align-self: stretch;
  height: auto;
  border: 1px dashed #4a5078;
  border-radius: 9px;
  background: none;
  color: var(--dim);
}

.piano { border-style: solid; color: var(--ink) }

.drop:hover { color: var(--ink) }
