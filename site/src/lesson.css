.lesson { width: min(56rem, 100vw - 1rem); max-width: none; background: var(--paper) }

/* Only the sheet scrolls, so the character that's wanted is always in sight. */
.lesson[open] { display: flex; flex-direction: column; gap: 0.6rem }
header, footer, .muted, .sheet { margin-block: 0 }
.sheet { display: grid; gap: 0.75rem; margin-inline: -1px; padding-inline: 1px; overflow-y: auto }

header { display: flex; align-items: center; gap: 0.75rem }
h2 { flex: 1; font-size: clamp(1.2rem, 4vw, 1.7rem) }

h2 b {
  display: inline-block;
  min-width: 1.4em;
  margin-left: 0.15em;
  border-radius: 8px;
  background: var(--desk);
  color: var(--red);
  font-size: 1.6em;
  font-weight: 500;
  line-height: 1.4;
  text-align: center;
}

.place { color: var(--pencil); white-space: nowrap }

.boxes { display: grid; grid-template-columns: repeat(3, 1fr); gap: 0.25rem 1rem }
.box { display: grid; gap: 0.25rem; justify-items: center }
.box-tools { display: flex; gap: 0.25rem }
.star[aria-pressed="true"] { color: var(--red) }
.star[aria-pressed="true"] :global(svg) { fill: currentColor }
.legend { grid-column: 1 / -1; color: var(--pencil) }

footer { display: flex; flex-direction: row; gap: 0.5rem }
.undo { margin-right: auto }
.primary { min-width: 6rem }

@media (max-width: 36rem) and (orientation: portrait) {
  .boxes { grid-template-columns: 1fr 1fr; column-gap: 0.5rem }
  .legend { grid-column: auto; flex-direction: column; align-items: center }
}

/* In a low window, the boxes shrink to leave room for the rest. */
@media (max-height: 38rem) {
  .lesson[open] { gap: 0.3rem; max-height: calc(100dvh - 0.5rem); padding: 0.5rem 1rem }
  h2 { font-size: 1.1rem }
  .sheet { gap: 0.4rem }
  .muted { font-size: 0.8rem }
  .box { justify-self: center; width: min(100%, max(7rem, (100dvh - 12rem) * 0.9)) }
  .legend { display: none }
}
