.guests { min-width: 0 }
.guests p { margin: 0.35rem 0 0.5rem; font-size: 0.85rem; color: var(--pencil) }

/* Lines aren't wrapped, so the only line breaks in the box are the list's own. */
.guests textarea {
  display: block;
  field-sizing: fixed;
  width: 100%;
  height: 10rem;
  white-space: pre;
  background: var(--paper);
  font: 0.875rem/1.45 ui-monospace, Menlo, Consolas, "Liberation Mono", monospace;
}

@media (max-width: 56rem) {
  .guests textarea { font-size: 1rem }
}
