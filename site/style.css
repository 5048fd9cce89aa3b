@import "stet/look";

@palette { color: #b23a26; gray: warm }

:root {
  --font-heading: "Iowan Old Style", "Palatino Linotype", Palatino, Georgia, "Liberation Serif", serif;
  color-scheme: light;
  --radius: 8px;
  --desk: #ece3d3;
  --blotter: #27423c;
  --paper: #fffcf4;
  --ink: #1f2f5c;
  --red: #b23a26;
  --green: #1d7a4f;
  --pencil: #695f50;
  --edge: #d3c6ae;
}

html, body, main.light { background: var(--desk) }

main {
  overflow-x: clip;
  max-width: 78rem;
  margin: auto;
  padding: 1.25rem clamp(0.9rem, 3vw, 2rem) 4rem;
}

h1, h2 { font-family: var(--font-heading); font-weight: 500; letter-spacing: -0.015em }

.masthead {
  display: flex;
  flex-wrap: wrap;
  align-items: baseline;
  justify-content: space-between;
  gap: 0.25rem 2rem;
  margin-bottom: 1.25rem;
}

.masthead h1 { margin: 0; font-size: clamp(2rem, 4vw, 2.75rem); line-height: 1.1 }
.masthead em { color: var(--red) }
.masthead p { font: italic 1.15rem var(--font-heading); color: var(--pencil) }

.desk { display: grid; grid-template-columns: 21rem minmax(0, 1fr); gap: 2rem; align-items: start }
.controls { display: grid; gap: 1rem }

.caption {
  font-size: 0.72rem;
  font-weight: 700;
  letter-spacing: 0.09em;
  text-transform: uppercase;
  color: var(--pencil);
}

.message { display: grid; grid-template-columns: 1fr auto; gap: 0.35rem; align-items: baseline }

.message textarea {
  grid-column: 1 / -1;
  min-height: 8.5rem;
  max-height: none;
  background: var(--paper);
  font: 0.875rem/1.45 ui-monospace, Menlo, Consolas, "Liberation Mono", monospace;
}

.whose { display: grid; gap: 0.45rem }

.whose .segmented {
  display: grid;
  grid-template-columns: 1fr 1fr;
  width: 100%;
  background: #ddd1ba;
}

.whose > button { width: 100% }

/* The card lies on a blotter. */
.result {
  display: grid;
  gap: 0.9rem;
  padding: 0.9rem clamp(0.7rem, 2.4vw, 1.5rem);
  border-radius: 14px;
  background: radial-gradient(circle at 30% 0, #35574f, var(--blotter) 70%);
  box-shadow: inset 0 0 0 1px #0003, 0 2px 6px #0002;
}

.note-card { position: relative }

#note {
  display: block;
  overflow: visible;
  pointer-events: none;
  width: 100%;
  box-shadow: 0 1px 2px #0006, 0 12px 28px #0005;
}

.see-through { background: repeating-conic-gradient(#fff 0 25%, #ececec 0 50%) 0 0 / 16px 16px }
.line { fill: none; stroke: currentColor; stroke-linecap: round; stroke-linejoin: round }

/* These mark where the pen enters a letter, and where it leaves. */
.entry { fill: none; stroke: #23a068 }
.exit { fill: #e8862a }

.legend {
  margin: 0;
  display: flex;
  flex-wrap: wrap;
  justify-content: center;
  gap: 0.25rem 1.25rem;
  font-size: 0.85rem;
}

.legend span::before {
  content: "";
  display: inline-block;
  width: 0.75em;
  height: 0.75em;
  margin-right: 0.45em;
  border-radius: 50%;
}

.legend .enters::before { border: 2px solid #23a068 }
.legend .leaves::before { background: #e8862a }
.legend .joined::before { background: #1e90ff }
.legend .refused::before { background: #f0384f }

.shows-joins .letter > path:not(.join) { opacity: 0.4 }
.shows-joins .join { color: #1e90ff }
.blocked { color: #f0384f }

@media (max-width: 56rem) {
  .desk { grid-template-columns: minmax(0, 1fr); gap: 1.25rem }
  .result { order: -1 }
  .message textarea { min-height: 10rem; font-size: 1rem }
}
