.actions {
  display: flex;
  flex-wrap: wrap;
  gap: 2px;
}

@media (width >= 700px) {
  .actions { margin-inline-start: auto }
}

/* A long shelf scrolls, so that it stays near the keys. */
.scales {
  display: flex;
  flex-wrap: wrap;
  gap: 6px;
  max-height: 8.5rem;
  margin: -4px;
  padding: 4px;
  overflow-y: auto;
  outline: none;
  list-style: none;
}

li {
  display: flex;
  align-items: center;
  max-width: 100%;
  min-height: 36px;
  margin: 0;
  border: 1px solid var(--edge);
  border-radius: 9px;
  font-size: 0.87rem;
}

li:has([aria-pressed="true"]) {
  border-color: var(--smooth);
  background: color-mix(in srgb, var(--smooth) 16%, transparent);
}

.choose {
  display: flex;
  align-items: center;
  align-self: stretch;
  flex: 0 1 auto;
  gap: 8px;
  min-width: 44px;
  height: auto;
  padding: 4px 12px;
  border-radius: 8px;
  background: none;
  color: var(--ink);
  font-size: inherit;
  text-align: start;
}

.choose[aria-pressed="true"] { color: var(--smooth) }

.kept { padding-inline-end: 2px }
.kept .choose { padding-inline-end: 6px }
.kept .icon { flex: none; color: var(--dim) }

.name {
  white-space: pre-wrap;
  overflow-wrap: anywhere;
}

.badge { flex: none }
.alert { margin: 0 }

.none-kept {
  border: none;
  color: var(--dim);
}

@media (width < 700px) {
  .scales { max-height: 14rem }
  li { min-height: 42px }
}
