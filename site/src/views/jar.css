.cells {
  display: grid;
  grid-auto-columns: 1fr;
  grid-auto-flow: column;
  gap: 1px;
  height: 14px;
  margin: 6px 0;
}

.cells span {
  border-radius: 3px;
  box-shadow: inset 0 0 0 1px rgb(59 42 23 / 0.25);
}

.cells .unfilled {
  opacity: 0.4;
}

.recipe {
  display: flex;
  flex-wrap: wrap;
  gap: 0 10px;
  margin: 0;
  padding: 0;
  font-size: 0.75rem;
  line-height: 1.33;
  list-style: none;
}

.recipe li {
  margin: 0;
}
