.dial {
  position: relative;
  border: 1px solid var(--edge);
  border-radius: 12px;
  background: var(--paper);
}

.dial:has(input:focus-visible) { outline: 2px solid var(--red); outline-offset: 2px }

#dial {
  display: block;
  width: 100%;
  max-width: 21rem;
  margin: 0.4rem auto 0.25rem;
  cursor: grab;
  touch-action: none;
  user-select: none;
}

#dial:active { cursor: grabbing }

.mark { fill: none; stroke: var(--edge); stroke-width: 2.5; stroke-linecap: round }
.mark.reached { stroke: var(--red) }
.needle { fill: var(--ink) }
.needle circle { stroke: var(--ink); stroke-width: 5; stroke-dasharray: 3.2 3.29 }

text { text-anchor: middle; fill: var(--pencil) }
.reading { font: 23px var(--font-heading); fill: var(--paper) }
.robotic { font: 700 12px ui-monospace, "Liberation Mono", monospace; letter-spacing: 0.1em }
.human { font: italic 16px var(--font-heading) }

.verdict {
  display: grid;
  grid-template-columns: auto 1fr;
  column-gap: 0.75rem;
  align-items: center;
  padding: 0.6rem 1rem;
  border-top: 1px solid var(--edge);
  line-height: 1.25;
}

.tick {
  grid-row: span 2;
  display: grid;
  place-items: center;
  width: 2rem;
  height: 2rem;
  border: 2px solid var(--edge);
  border-radius: 4px;
  font-size: 1.4rem;
  color: var(--red);
  background: white;
}

.passes .tick { color: var(--green) }

/* On a phone the dial goes right under the card, so that both can be seen as it turns. */
@media (max-width: 56rem) {
  .dial { order: -1 }
}
