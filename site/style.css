@import "stet/look";

@palette { color: #5fe3cf; gray: cool }

:root {
  --night: #0d0f1c;
  --panel: #151829;
  --edge: #2a2e48;
  --ink: #eef0fa;
  --dim: #a3a9c7;
  --smooth: #5fe3cf;
  --rough: #ff6b57;
  --font-heading: "Iowan Old Style", "Palatino Linotype", Palatino, Georgia, serif;
  --font-size: 15px;
}

html, body, .page {
  background: var(--night);
  color: var(--ink);
}

/* Each slot's bead has its own color, wherever it's shown. */
.slot-0 { --bead: #ece8dc }
.slot-1 { --bead: #ffc24b }
.slot-2 { --bead: #62bdff }
.slot-3 { --bead: #ff8fc7 }
.slot-4 { --bead: #b5e85c }
.slot-5 { --bead: #b79bff }

.page {
  display: grid;
  grid-template-rows: auto 1fr;
  gap: 12px;
  max-width: 1700px;
  min-height: 100dvh;
  margin-inline: auto;
  padding: 14px 20px 18px;
}

.masthead {
  display: flex;
  flex-wrap: wrap;
  align-items: center;
  gap: 8px 18px;
}

.masthead h1 {
  margin: 0;
  font-size: 1.7rem;
  font-weight: 500;
}

.masthead p {
  margin: 0;
  color: var(--dim);
}

.panel {
  min-width: 0;
  padding: 14px 16px;
  border: 1px solid var(--edge);
  border-radius: 14px;
  background: var(--panel);
}

.panel h2 {
  margin: 0;
  font-size: 1.15rem;
  font-weight: 500;
}

/* A dialog is a panel too, and its title may hold a long name. */
.page dialog {
  border: 1px solid var(--edge);
  background: var(--panel);
  color: var(--ink);
  overflow-wrap: anywhere;
}

.panel dialog h2 { margin-bottom: 1rem }

/* The voice sits beside the landscape, so that both can be watched while one reshapes the other. */
.desk {
  display: grid;
  grid-template-columns: minmax(0, 1fr) 340px;
  grid-template-rows: 1fr auto;
  gap: 12px;
}

@media (700px <= width < 1100px) {
  .masthead p { display: none }
}

@media (width < 960px) {
  .page { padding-inline: 10px }
  .masthead { row-gap: 2px }
  .masthead .row { --gap: 2px }

  .desk {
    grid-template-columns: minmax(0, 1fr);
    grid-template-rows: none;
    align-content: start;
  }
}

/* The stage takes every swipe, and can fill a short screen, so a strip beside it is left for scrolling.
   That needs 44px, beyond the 10 that a bead may hang over and the 16 that a broad finger reaches. */
@media (height < 500px) and (width >= 380px) {
  .page { padding-right: 70px }
}

/* Here the other panels can't spare that, and they have room for a swipe between their controls. */
@media (height < 500px) and (width < 380px) {
  .frame { margin-right: 60px }
}
