section {
  display: flex;
  flex-direction: column;
  gap: 12px;
}

header {
  display: flex;
  align-items: baseline;
  justify-content: space-between;
}

.voice-name, small, output {
  color: var(--dim);
  font-size: 0.82rem;
  font-variant-numeric: tabular-nums;
  font-weight: 400;
}

.segmented { display: flex; width: 100%; background: var(--night) }
.segmented button { flex: auto; padding-inline: 0 }
.segmented button[aria-pressed="true"] { background: #363c66 }

fieldset {
  display: grid;
  flex: 1;
  grid-auto-columns: minmax(0, 1fr);
  grid-auto-flow: column;
  gap: 3px;
  margin: 0;
  padding: 0;
  border: 0;
}

legend {
  display: flex;
  align-items: baseline;
  justify-content: space-between;
  width: 100%;
  margin-bottom: 6px;
  padding: 0;
}

.drawbar {
  display: grid;
  grid-template-rows: 1fr auto;
  gap: 5px;
  justify-items: center;
}

/* The slider is drawn as a bar that's filled up to its level. */
.drawbar input {
  --fill: #6f77e0;
  width: 24px;
  height: 100%;
  min-height: 96px;
  margin: 0;
  padding: 0;
  border-radius: 6px;
  appearance: none;
  background: linear-gradient(to top, var(--fill) var(--level), #23273f var(--level));
  cursor: ns-resize;
  direction: rtl;
  touch-action: none;
  writing-mode: vertical-lr;
}

.drawbar.chosen input { --fill: var(--smooth) }

.drawbar input::-webkit-slider-thumb {
  width: 24px;
  height: 6px;
  border-radius: 3px;
  appearance: none;
  background: var(--ink);
}

.drawbar input::-moz-range-thumb {
  width: 24px;
  height: 6px;
  border: 0;
  border-radius: 3px;
  background: var(--ink);
}

.multiple {
  width: 100%;
  padding: 5px 0;
  border: 1px solid var(--edge);
  border-radius: 6px;
  background: #23273f;
  font-size: 0.78rem;
  font-variant-numeric: tabular-nums;
  text-align: center;
}

.multiple[aria-pressed="false"] {
  background: none;
  color: var(--dim);
  text-decoration: line-through;
}

.dial {
  display: grid;
  grid-template-columns: 1fr auto;
  align-items: baseline;
  gap: 0 8px;
}

.dial input {
  grid-column: 1 / -1;
  width: 100%;
}

@media (width >= 960px) and (height < 760px) {
  section { gap: 7px; padding-block: 10px }
  .drawbar input { min-height: 70px }
}
