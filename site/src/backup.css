.unsaved {
  display: flex;
  flex-wrap: wrap;
  align-items: center;
  gap: 0.5rem;
  margin-top: 1rem;
  padding: 0.6rem 0.9rem;
  border: 1px solid var(--red);
  border-radius: 8px;
  background: #fbe9e4;
}

.unsaved p { flex: 1 1 18rem; margin: 0 }
.unsaved strong { color: var(--red) }
