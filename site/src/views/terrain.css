svg, ol {
  position: absolute;
  inset: 0;
  width: 100%;
  height: 100%;
  margin: 0;
  padding: 0;
  list-style: none;
  pointer-events: none;
}

ol { container-type: inline-size }

line, path { vector-effect: non-scaling-stroke }

.semitone { stroke: rgb(255 255 255 / 0.035) }
.earth { opacity: 0.3 }
.stratum { fill: none; opacity: 0.4 }

.ridge {
  fill: none;
  stroke: var(--bead, var(--smooth));
  stroke-width: 2;
  stroke-linejoin: round;
  transition: stroke 0.3s;
}

/* A plumb line hangs from each valley to its label. The labels take turns on two rows. */
.valley {
  position: absolute;
  bottom: 26px;
  border-left: 1px dotted rgb(255 255 255 / 0.4);
}

.valley:nth-child(even) { bottom: 44px }

/* A label is centered on its line, unless that would take it past an edge of the stage. */
.valley span {
  position: absolute;
  top: 100%;
  translate: clamp(2px - var(--across) * 1cqw, -50%, (100 - var(--across)) * 1cqw - 100% - 4px) 0;
  font-size: 0.8rem;
  font-variant-numeric: tabular-nums;
  white-space: nowrap;
}

/* There's no room for labels side by side on a phone, so they're turned to hang, and close ones are
   nudged apart. A pixel is six cents on a stage of 300px, and a wider one only parts them more. On a
   narrower one, the labels and their nudges shrink with it. */
@media (width < 700px), (height < 500px) {
  .valley, .valley:nth-child(even) { bottom: var(--label-band) }

  /* The line bends to reach its label. */
  .valley::after {
    content: "";
    position: absolute;
    top: 100%;
    left: -1px;
    height: 8px;
    border-left: inherit;
    transform: matrix(1, 0, calc(var(--nudge) / 6 / 8), 1, 0, 0);
    transform-origin: top;
  }

  .valley span {
    left: -0.5px;
    translate: calc(var(--nudge) * min(1px / 6, 1cqw / 18) - 50%) 8px;
    padding-top: 2px;
    font-size: min(0.68rem, 3.8cqw);
    line-height: 1;
    writing-mode: vertical-rl;
  }
}

.ruler {
  position: relative;
  height: 24px;
  border-top: 1px solid var(--edge);
  color: var(--dim);
  font-size: 0.72rem;
}

.ruler span {
  position: absolute;
  top: 3px;
  translate: -50% 0;
}
