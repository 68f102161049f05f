.frame {
  position: relative;
  display: grid;
  grid-template-rows: 1fr auto auto;
  padding: 0;
  background: linear-gradient(#0f1124, #1a1735 60%, var(--panel));
}

.stage {
  position: relative;
  min-height: 340px;
  outline: none;
  cursor: copy;
  touch-action: none;
  user-select: none;
  -webkit-user-select: none;
}

/* A bead measures the stage's height by this. On a narrow screen, the stage itself would give 0. */
.beads {
  position: absolute;
  inset: 0;
  z-index: 1;
  container-type: size;
  pointer-events: none;
}

/* This lies over the sky, and lets presses through to it. */
.caption {
  position: absolute;
  inset: 12px 16px auto;
  display: flex;
  justify-content: space-between;
  gap: 24px;
  pointer-events: none;
}

.listener { color: var(--bead) }

.hint {
  margin: 2px 0 0;
  color: #c9cde3;
  line-height: 1.3;
}

/* A bead at an end may hang over the page's margin, but any farther would widen the page. */
@media (width < 960px) {
  .frame { overflow: clip; overflow-clip-margin: 10px }
}

@media (width < 700px) {
  .stage { min-height: 380px }
  .caption { inset-inline: 12px; gap: 10px }
  .hint { font-size: 0.85rem }
}

@media (width >= 960px) and (height < 760px) {
  .stage { min-height: 300px }
}
