section {
  display: grid;
  gap: 6px;
  padding: 8px 10px;
  border-color: var(--honey);
}

.choices {
  display: grid;
  gap: 2px;
  margin: 0;
  padding: 0;
  list-style: none;
}

.choices li {
  display: flex;
  align-items: center;
  justify-content: space-between;
  margin: 0;
}

.segmented button {
  touch-action: manipulation;
}

.segmented [aria-pressed="true"] {
  background: var(--honey);
}
