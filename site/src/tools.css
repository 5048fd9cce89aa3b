.tools { display: flex; flex-wrap: wrap; align-items: center; gap: 0.5rem; color: var(--paper) }

button { border-color: transparent; background: #ffffff1f; color: inherit }
button:hover:enabled { background: #ffffff38 }
.tools p { margin: 0 }
.tools :focus-visible { outline: 2px solid var(--paper); outline-offset: 2px }

.swatches, .saves { display: flex; gap: 0.5rem }
.swatch { width: 1.9rem; height: 1.9rem; min-height: 0; padding: 0; border: 0; border-radius: 50% }
.swatch svg { width: 100%; height: 100%; border-radius: 50%; stroke-width: 1.6 }
.swatch[aria-pressed="true"] { box-shadow: 0 0 0 2px var(--blotter), 0 0 0 4px var(--paper) }
.chosen { margin-left: 0.35rem; font: italic 1rem var(--font-heading) }

.saves { margin-left: auto }
.tools .main { background: #efcf85; color: #2b2212 }
.tools .main:hover:enabled { background: #f8dfa4 }

.printing { justify-content: end; gap: 0.5rem 1rem }
.printing label { flex: 1 1 14rem; color: inherit; font-variant-numeric: tabular-nums }
.printing progress { width: 100%; background: #ffffff38 }
.printing progress::-webkit-progress-bar { background: none }
.printing progress::-webkit-progress-value { background: #efcf85 }
.held-up { margin-right: auto; gap: 0.25rem 0.75rem; color: #fdeea6 }

.pager { flex-wrap: nowrap; min-width: 0 }
.pager .number { flex: none }

.pager p {
  flex: 1;
  min-width: 0;
  display: flex;
  justify-content: center;
  align-items: baseline;
  gap: 0 0.75rem;
}

.guest {
  max-width: 100%;
  overflow: hidden;
  text-overflow: ellipsis;
  white-space: nowrap;
  font: italic 1.15rem var(--font-heading);
}

.reveal { margin-left: auto }
.tools .reveal[aria-pressed="true"] { background: var(--paper); color: var(--blotter) }
.legend { color: var(--paper) }

@media (max-width: 36rem) {
  .tools > button { flex: 1 1 auto; padding-inline: 0.4rem; font-size: 0.8rem }
  .tools > button :global(svg) { display: none }
  .held-up { width: 100% }
  .pager > button { flex: 0 0 5rem }
  .pager p { flex-direction: column; align-items: center; font-size: 0.85rem }
  .saves, .saves button { flex: 1 1 100% }
}
