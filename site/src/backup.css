.unsaved, .unreadable {
  display: flex;
  flex-wrap: wrap;
  align-items: center;
  gap: 0.5rem;
  margin-top: 1rem;
  padding: 0.6rem 0.9rem;
  border: 1px solid var(--red);
  border-radius: 8px;
  background: #fbe9e4;
}

.unreadable { margin-block: 0 1rem }

p { flex: 1 1 18rem; margin: 0 }
strong { color: var(--red) }

/* In a low window, this leaves room for the lesson's boxes. */
@media (max-height: 38rem) {
  .unsaved { margin-top: 0.25rem; padding: 0.3rem 0.6rem; font-size: 0.75rem; line-height: 1.25 }
  .unsaved p { flex-basis: 14rem }
}
