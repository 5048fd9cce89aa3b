.alphabet { margin-top: 2.5rem; padding-top: 1.75rem; border-top: 1px solid var(--edge) }

header {
  display: flex;
  flex-wrap: wrap;
  justify-content: space-between;
  align-items: end;
  gap: 0.75rem;
}

.row :global(button:not(.primary)) { border-color: var(--edge); background: var(--paper) }
h2 { font-size: 1.9rem }
h3 { margin: 1.4rem 0 0.5rem; font-family: inherit }

.tiles { display: grid; grid-template-columns: repeat(auto-fill, minmax(2.55rem, 1fr)); gap: 4px }

.tile {
  position: relative;
  display: grid;
  grid-template: 3.1rem auto / 100%;
  place-items: center;
  gap: 0;
  padding: 0.1rem 0 0.4rem;
  border: 1px dashed #bcae92;
  border-radius: 6px;
  color: var(--ink);
}

.tile.written { border: 1px solid var(--edge); background: var(--paper) }
.tile:hover { border-color: var(--red); background: var(--paper) }
.tile svg { width: 100%; height: 100%; stroke-width: 12 }
.unwritten { font: 1.3rem var(--font-heading); color: var(--pencil) }

.star { position: absolute; top: 2px; right: 2px; color: var(--red) }
.star :global(svg) { display: block; width: 0.65rem; height: 0.65rem; fill: currentColor }

.pips { display: flex; gap: 3px }
.pips i { width: 5px; height: 5px; border-radius: 50%; background: var(--edge) }
.pips .filled { background: var(--green) }
