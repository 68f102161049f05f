dl {
  display: grid;
  flex: none;
  gap: 0;
  margin: 0;
  text-align: end;
}

dt {
  color: var(--dim);
  font-size: 0.75rem;
}

dd {
  margin: 0;
  font-size: 1.7rem;
  font-variant-numeric: tabular-nums;
  line-height: 1.1;
  transition: color 0.3s;
}

.rolling { color: var(--smooth) }
