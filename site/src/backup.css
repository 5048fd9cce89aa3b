.unsaved, .unreadable {
  display: flex;
  flex-wrap: wrap;
  align-items: center;
  gap: 0.5rem;
  margin-top: 1rem;
  padding: 0.6rem 0.9rem;
  border: 1px solid var(--red);
  border-radius: 8px;
  background: #fbe9e4;
}

.unreadable { margin-block: 0 1rem }

p { flex: 1 1 18rem; margin: 0 }
strong { color: var(--red) }
