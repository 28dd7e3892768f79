.unreadable {
  display: flex;
  flex-wrap: wrap;
  align-items: center;
  justify-content: space-between;
  gap: 0.5rem;
  margin: 0;
  border-radius: 0;
}

p { margin: 0; }

button {
  background: var(--sheet);
  box-shadow: 0 0 0 1px var(--rule);
}
