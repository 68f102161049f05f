section {
  display: grid;
  gap: 10px;
  padding-block: 12px;
}

header, footer {
  display: flex;
  flex-wrap: wrap;
  align-items: center;
  gap: 6px 18px;
}

.summary {
  flex: 1;
  min-width: 12rem;
  margin: 0;
  color: var(--dim);
}

footer label {
  color: var(--dim);
  font-size: 0.87rem;
}

.keys {
  display: grid;
  grid-template-columns: repeat(12, minmax(0, 1fr));
  gap: 5px;
  container-type: inline-size;
  user-select: none;
  -webkit-user-select: none;
}

.key, .unused {
  display: grid;
  align-content: space-between;
  justify-content: stretch;
  height: 84px;
  padding: 7px 0;
  border-radius: 6px 6px 10px 10px;
  font-size: min(0.75rem, 1.7cqi);
  text-align: center;
  white-space: nowrap;
}

.unused {
  border: 1px dashed var(--edge);
  color: #777da3;
}

/* A key's hue goes once round the color wheel in an octave. */
.key {
  gap: 0;
  background: linear-gradient(#f3f1ea, oklch(0.86 0.08 var(--hue)));
  box-shadow: 0 3px 0 oklch(0.5 0.09 var(--hue));
  color: var(--night);
  touch-action: none;
  transition: translate 0.15s, box-shadow 0.3s;
}

.key strong { font-size: min(1rem, 2.2cqi) }

.key.down {
  translate: 0 3px;
  background: oklch(0.8 0.17 var(--hue));
  box-shadow: 0 0 22px oklch(0.75 0.17 var(--hue));
  transition: none;
}

/* A mark is a notch at the foot of the stage, and a beam of light while its key is down. */
.mark {
  position: absolute;
  inset-block: 0;
  width: 4px;
  translate: -50% 0;
  border-bottom: 7px solid var(--ink);
  pointer-events: none;
}

/* The beam stops above the valleys' labels. */
.beam {
  position: absolute;
  inset: 0 0 44px;
  background: linear-gradient(transparent 15%, #fff);
  filter: drop-shadow(0 0 6px #fff);
  opacity: 0;
  transition: opacity 0.5s;
}

.mark.down .beam {
  opacity: 0.85;
  transition: none;
}

@media (width < 700px) {
  header button { width: 100% }
  .keys { grid-template-columns: repeat(6, minmax(0, 1fr)); row-gap: 9px }
  .key, .unused { height: 70px; font-size: 0.7rem }
  .key strong { font-size: 0.9rem }
}

@media (height < 760px) {
  section { gap: 7px; padding-block: 8px }
  .key, .unused { height: 66px; padding: 3px 0 }
}
