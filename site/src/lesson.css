.lesson { width: min(56rem, 100vw - 1rem); max-width: none; background: var(--paper) }

header { display: flex; align-items: center; gap: 0.75rem }
h2 { flex: 1; font-size: clamp(1.2rem, 4vw, 1.7rem) }

h2 b {
  display: inline-block;
  min-width: 1.4em;
  margin-left: 0.15em;
  border-radius: 8px;
  background: var(--desk);
  color: var(--red);
  font-size: 1.6em;
  font-weight: 500;
  line-height: 1.4;
  text-align: center;
}

.place { color: var(--pencil); white-space: nowrap }

.boxes { display: grid; grid-template-columns: repeat(3, 1fr); gap: 0.25rem 1rem }
.box { display: grid; gap: 0.25rem; justify-items: center }
.legend { grid-column: 1 / -1; color: var(--pencil) }

footer { display: flex; flex-direction: row; gap: 0.5rem }
.undo { margin-right: auto }
.primary { min-width: 6rem }

@media (max-width: 36rem) {
  .boxes { grid-template-columns: 1fr 1fr; column-gap: 0.5rem }
  .legend { grid-column: auto; flex-direction: column; align-items: center }
}
