.frame {
  display: grid;
  grid-template-rows: 1fr auto;
  padding: 0;
  background: linear-gradient(#0f1124, #1a1735 60%, var(--panel));
}

.stage {
  position: relative;
  min-height: 340px;
  outline: none;
  cursor: copy;
  touch-action: none;
  user-select: none;
  -webkit-user-select: none;
}
